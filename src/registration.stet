// A device registers its capability set, in place of any that it had.
import error
import json { Json }
import server/api_keys_sql
import server/db { Tx }
import server/http { SignedIn }
import server/verbs { Verbs }
import ./access { OwnDevice }
import ./negotiation { Kilohertz }
import ./offers { Entry, Offers }

pub fn add_routes(edit router: http.Router<Text>) {
  // The request names no device, so it has no way to ask for another's set.
  router.with(access.for_devices, group => group.change("PUT /capabilities", replace_set))
}

type Modes = List<Entry> where it.size <= 256, "can't have more than 256 modes"

data Registration is Json {
  modes: Modes,
  accepts_reduced_blanking: Bool,
  max_pixel_clock_khz: Kilohertz,
}

fn replace_set(caller: SignedIn<Text>, edit tx: Tx, new: Registration) {
  // It's the caller's key that names the device, and all that they sent is saved in one step.
  claim before api_keys_sql.lock_device(_, signer) { identical(signer, caller) }
  claim before save_set(_, _, saved) { saved == new }
  claim if succeeds { save_set.calls.size == 1 }

  device = access.own_device(edit tx, caller)
  save_set(edit tx, device, new)
}

fn save_set(edit tx: Tx, device: OwnDevice, new: Registration) {
  // A new field won't compile until it's listed here. Both halves of the statement need it too.
  Registration { modes: listed, accepts_reduced_blanking, max_pixel_clock_khz } = new
  modes = json.AsText(read_offers(listed).entries())
  tx.execute("""
    insert into {device.capability_set}
      (device_id, modes, accepts_reduced_blanking, max_pixel_clock_khz, registered_at)
    values ({device.id}, {modes}, {accepts_reduced_blanking}, {max_pixel_clock_khz}, now())
    on conflict (device_id) do update set
      modes = excluded.modes,
      accepts_reduced_blanking = excluded.accepts_reduced_blanking,
      max_pixel_clock_khz = excluded.max_pixel_clock_khz,
      registered_at = excluded.registered_at
    """)
}

fn read_offers(listed: [Entry]) -> Offers {
  Offers(listed) catch too_low {
    name = match too_low.blanking {
      :standard => "pixel_clock_khz"
      :reduced => "reduced_pixel_clock_khz"
    }

    refusal = error.bad_request("must be at least width * height * refresh_hz / 1000")
    fail error.with_field(refusal, "modes[{too_low.index}].{name}")
  }
}
