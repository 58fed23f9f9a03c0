import json
import random { Rng }
import sim
import tasks
import server/scenarios { Reply, TestClient, kill, start }
import ./drawn
import ./feeds { add_feed, plain_feed }
import ./main { feed_body, register, summary, with_server }
import ./venues { Venue, backdrop_id, mixer_id, projector_id, prompter_id }

with scenarios

const camera_id = 5

fn hall() -> Text {
  feed_body("Hall", mixer_id, [(backdrop_id, 297_000), (projector_id, none)], 340_000)
}

fn gala() -> Text {
  feed_body("Gala", camera_id, [(prompter_id, none), (projector_id, none)])
}

fn talk() -> Text { plain_feed("Talk", [backdrop_id]) }

// The theatre with a second source, and feed 1, which is made as Hall.
fn set_up() -> Venue {
  var venue = venues.theatre()
  camera = venue.add(camera_id, "Camera", "source")
  _ = register(camera, ["1920x1080@60", "1280x800@60"], 165_000, true)
  _ = add_feed(venue.installer, hall())
  venue
}

fn shown(installer: TestClient, id: Int = 1) -> Text { installer.get("/feeds/{id}").body }

fn try_undo(client: TestClient, id: Int = 1) -> Reply { client.post("/feeds/{id}/undo", "") }

// These two have to succeed, and return feed 1 as it's then shown.
fn replace_with(installer: TestClient, body: Str) -> Reply {
  expect installer.put("/feeds/1", body).status() == 204
  installer.get("/feeds/1")
}

fn undo(installer: TestClient) -> Reply {
  expect try_undo(installer).status() == 204
  installer.get("/feeds/1")
}

// The undo has to get 409, and leave every feed as it was. Returns the refusal's code.
fn refusal(installer: TestClient) -> Text {
  before = installer.get("/feeds").body
  refused = try_undo(installer)
  expect refused.status() == 409 and installer.get("/feeds").body == before
  refused.text_at("code")
}

// ## Putting a feed back

test "an undo puts a feed back as it was" {
  with_server(() => {
    installer = set_up().installer
    first = installer.get("/feeds/1")
    expect summary(first) == "1920x1080@60 standard 148500"
    expect summary(replace_with(installer, gala())) == "1280x800@60 reduced 71000"
    expect main.listed(installer.get("/feeds?below=1920x1080@60"), "name") == ["Gala"]

    back = undo(installer)
    expect back.body == first.body
    expect summary(back, "monitors.0.alone") == "3840x2160@30 standard 297000"
    expect installer.get("/feeds?below=1920x1080@60").body == `{"items":[]}`
  })
}

test "the earlier patch outlasts a restart, and a second undo brings the later one back" {
  with_server(() => {
    installer = set_up().installer
    as_hall = shown(installer)
    as_gala = replace_with(installer, gala()).body

    kill()
    start([])
    for expected in [as_hall, as_gala, as_hall] { expect undo(installer).body == expected }
  })
}

test "a feed remembers just one earlier patch" {
  with_server(() => {
    installer = set_up().installer
    as_gala = replace_with(installer, gala())
    as_talk = replace_with(installer, talk())
    expect summary(as_talk) == "3840x2160@60 standard 594000"
    expect undo(installer).body == as_gala.body
    expect undo(installer).body == as_talk.body
  })
}

test "a replacement that changes nothing, or is refused, doesn't count" {
  with_server(() => {
    installer = set_up().installer
    as_hall = shown(installer)
    _ = replace_with(installer, gala())
    with_ceilings = feed_body("Gala", camera_id, [(prompter_id, 7), (projector_id, 7)], 7)
    _ = replace_with(installer, with_ceilings.replace(":7", ":null"))
    no_cable = feed_body("Gala", camera_id, [(prompter_id, 0), (projector_id, none)])
    expect installer.put("/feeds/1", no_cable).status() == 400

    _ = add_feed(installer, talk())
    expect installer.put("/feeds/1", talk()).status() == 409
    expect undo(installer).body == as_hall
  })
}

test "a change to any one part counts, even to the monitors' order" {
  with_server(() => {
    installer = set_up().installer
    as_hall = shown(installer)
    changed = [
      feed_body("Hall", mixer_id, [(projector_id, none), (backdrop_id, 297_000)], 340_000),
      feed_body("hall", mixer_id, [(backdrop_id, 297_000), (projector_id, none)], 340_000),
      feed_body("Hall", camera_id, [(backdrop_id, 297_000), (projector_id, none)], 340_000),
      feed_body("Hall", mixer_id, [(backdrop_id, 297_000), (projector_id, none)]),
      feed_body("Hall", mixer_id, [(backdrop_id, 297_001), (projector_id, none)], 340_000),
      feed_body("Hall", mixer_id, [(backdrop_id, 297_000), (prompter_id, none)], 340_000),
      feed_body("Hall", mixer_id, [(backdrop_id, 297_000)], 340_000),
    ]
    for body in changed {
      expect replace_with(installer, body).body != as_hall
      expect undo(installer).body == as_hall
    }
  })
}

test "a patch that's put back has its results from the sets as they are now" {
  with_server(() => {
    venue = set_up()
    _ = replace_with(venue.installer, gala())
    expect register(venue.device(projector_id), ["1280x720@60"], 165_000, true).status() == 204

    back = undo(venue.installer)
    expect back.text_at("name") == "Hall" and summary(back) == "1280x720@60 standard 74250"
  })
}

test "a repeated request undoes once" {
  with_server(() => {
    installer = set_up().installer
    as_hall = shown(installer)
    _ = replace_with(installer, gala())
    retrying = installer.with_header("idempotency-key", "a")
    for _ in 0..2 { expect undo(retrying).body == as_hall }
  })
}

// ## Refusals

test "an undo is refused while another feed has the earlier name" {
  with_server(() => {
    installer = set_up().installer
    as_hall = shown(installer)
    _ = replace_with(installer, gala())
    _ = add_feed(installer, plain_feed("Hall", [prompter_id]))
    expect refusal(installer) == "name_taken"

    expect installer.put("/feeds/2", plain_feed("Foyer", [prompter_id])).status() == 204
    foyer = shown(installer, 2)
    expect undo(installer).body == as_hall
    expect shown(installer, 2) == foyer
  })
}

test "a device that's only in an earlier patch can be removed, and no undo brings it back" {
  (id, name, kind) = each(
    (mixer_id, "Mixer", "source"),
    (backdrop_id, "Backdrop", "monitor"),
    (projector_id, "Projector", "monitor"),
  )
  with_server(() => {
    installer = set_up().installer
    as_side = replace_with(installer, feed_body("Side", camera_id, [(prompter_id, none)])).body
    expect installer.delete("/devices/{id}").status() == 204
    expect refusal(installer) == "device_removed"
    expect try_undo(installer).text_at("error") == "the earlier patch's device {id} was removed"

    // A new device of that name is another device, and freeing the feed's name wouldn't help.
    expect main.enroll(installer, name, kind).status() == 201
    _ = add_feed(installer, feed_body("Hall", camera_id, [(prompter_id, none)]))
    expect refusal(installer) == "device_removed"

    _ = replace_with(installer, feed_body("Bar", camera_id, [(prompter_id, 1)]))
    expect undo(installer).body == as_side
  })
}

test "an undo changes which devices can be removed" {
  with_server(() => {
    installer = set_up().installer
    _ = replace_with(installer, gala())
    _ = undo(installer)
    for id in [mixer_id, backdrop_id] {
      expect installer.delete("/devices/{id}").text_at("code") == "in_feed"
    }

    for id in [camera_id, prompter_id] { expect installer.delete("/devices/{id}").status() == 204 }
  })
}

test "a feed that has never been changed has nothing to undo" {
  with_server(() => {
    installer = set_up().installer
    expect refusal(installer) == "nothing_to_undo"
    _ = replace_with(installer, hall())
    expect refusal(installer) == "nothing_to_undo"
  })
}

test "an unknown feed can't be undone, and nor can one that has been removed" {
  with_server(() => {
    installer = set_up().installer
    expect try_undo(installer, 2).status() == 404
    _ = replace_with(installer, gala())
    expect installer.delete("/feeds/1").status() == 204
    expect try_undo(installer).status() == 404
  })
}

test "only the installer may undo" {
  with_server(() => {
    venue = set_up()
    installer = venue.installer
    as_gala = replace_with(installer, gala()).body
    expect try_undo(main.add_technician(installer, "ann")).status() == 403
    expect try_undo(venue.device(mixer_id).client).status() == 401
    expect shown(installer) == as_gala
  })
}

// ## Races
// Each seed runs the tasks in another order.

test "undos at once take effect one after another, and nobody sees a mix" (_seed: sim.Seed) {
  count = each(2, 3)
  with_server(() => {
    installer = set_up().installer
    as_hall = shown(installer)
    patches = [replace_with(installer, gala()).body, as_hall]
    simulate(only: [], () => {
      _ = tasks.map_index(count, _ => {
        expect patches.has(undo(installer).body)
        0
      })
    })

    expect shown(installer) == patches[count % 2]
    expect undo(installer).body == patches[(count + 1) % 2]
  })
}

test "an undo comes before a replacement or after it" (_seed: sim.Seed) {
  with_server(() => {
    installer = set_up().installer
    _ = replace_with(installer, gala())
    replies = simulate(only: [], () => tasks.map_index(2, i => {
      if i == 0 { try_undo(installer) } else { installer.put("/feeds/1", talk()) }
    }))

    expect replies.all(reply => reply.status() == 204)
    latest = installer.get("/feeds/1").text_at("name")
    expect [latest, undo(installer).text_at("name")] is ["Talk", "Hall"] | ["Gala", "Talk"]
  })
}

test "a device is put back in a feed or is removed, and never both" (_seed: sim.Seed) {
  id = each(mixer_id, backdrop_id)
  with_server(() => {
    installer = set_up().installer
    as_hall = shown(installer)
    as_gala = replace_with(installer, gala()).body
    replies = simulate(only: [], () => tasks.map_index(2, i => {
      if i == 0 { try_undo(installer) } else { installer.delete("/devices/{id}") }
    }))

    (undoing, removal) = (replies[0], replies[1])
    if undoing.status() == 204 {
      expect removal.text_at("code") == "in_feed" and shown(installer) == as_hall
    } else {
      expect undoing.text_at("code") == "device_removed"
      expect removal.status() == 204 and shown(installer) == as_gala
    }
  })
}

test "a name goes back to its feed or to a new one, and never both" (_seed: sim.Seed) {
  with_server(() => {
    installer = set_up().installer
    _ = replace_with(installer, gala())
    replies = simulate(only: [], () => tasks.map_index(2, i => {
      if i == 0 { try_undo(installer) } else { installer.post("/feeds", hall()) }
    }))

    (undoing, adding) = (replies[0], replies[1])
    names = main.listed(installer.get("/feeds"), "name")
    if undoing.status() == 204 {
      expect adding.text_at("code") == "name_taken" and names == ["Hall"]
    } else {
      expect undoing.text_at("code") == "name_taken" and names == ["Gala", "Hall"]
    }
  })
}

test "whatever fails, a feed and its earlier patch change places or both stay" {
  set_time_limit(2m)
  with_server(() => {
    installer = set_up().installer
    as_hall = shown(installer)
    as_gala = replace_with(installer, gala()).body
    reply = simulate(() => try_undo(installer))
    both = [shown(installer), undo(installer).body]
    expect both == [as_hall, as_gala]
      or (both == [as_gala, as_hall] and reply.end is not :status(204))
  })
}

// ## Against a plain model
// It follows the rules for undo in README.md and NOTES.md. Unlike the server, it keeps each feed's
// whole history.

data PlainPatch { name: Text, source_id: Int, splitter: Int?, monitors: List<(Int, Int?)> }

fn PlainPatch.body(self) -> Text { feed_body(@name, @source_id, @monitors, @splitter) }

fn PlainPatch.device_ids(self) -> List<Int> { [@source_id] + @monitors.map(output => output.0) }

fn PlainPatch.check_shown(self, page: Reply, at: Str) {
  expect page.text_at("{at}.name") == @name and page.int_at("{at}.source_id") == @source_id
  expect page.json_at("{at}.max_pixel_clock_khz") == json.encode(@splitter)
  expect page.int_at("{at}.monitors.size") == @monitors.size
  for i, (id, cable) in @monitors {
    expect page.int_at("{at}.monitors.{i}.monitor_id") == id
    expect page.json_at("{at}.monitors.{i}.max_pixel_clock_khz") == json.encode(cable)
  }
}

// Feed n has the nth history. Each method returns the status and the code that its request gets.
data Model { histories: List<List<PlainPatch>>, removed: List<Int> = [] }

fn Model.patches(self) -> List<PlainPatch> { @histories.filter_map(history => history.last()) }

fn Model.put(edit self, index: Int, patch: PlainPatch) -> Text {
  if @removed.any(id => patch.device_ids().has(id)) { return "400" }
  if @patches()[index] == patch { return "204" }
  for i, other in @patches() {
    if i != index and other.name == patch.name { return "409 name_taken" }
  }

  @histories[index].push(patch)
  "204"
}

fn Model.undo(edit self, index: Int) -> Text {
  history = @histories[index]
  earlier = history.get(history.size - 2) else return "409 nothing_to_undo"
  if @removed.any(id => earlier.device_ids().has(id)) { return "409 device_removed" }
  @put(index, earlier)
}

fn Model.remove_device(edit self, id: Int) -> Text {
  if @removed.has(id) { return "404" }
  if @patches().any(patch => patch.device_ids().has(id)) { return "409 in_feed" }
  @removed.push(id)
  "204"
}

fn answer(reply: Reply) -> Text {
  if reply.status() == 409 { "409 {reply.text_at("code")}" } else { "{reply.status()}" }
}

// It changes one part or none, so that names clash and patches come round again.
fn draw_change(edit rng: Rng, patch: PlainPatch) -> PlainPatch {
  ceilings: [Int?] = [none, 1, Int.max_value()]
  names: [Str] = ["Hall", "Gala", `O'Neil "2" \ 字`]
  match rng.below(6) {
    0 | 1 => PlainPatch { ..patch, name: drawn.pick(edit rng, names) }
    2 => PlainPatch { ..patch, source_id: drawn.pick(edit rng, [mixer_id, camera_id]) }
    3 => PlainPatch { ..patch, splitter: drawn.pick(edit rng, ceilings) }
    4 => {
      ids = rng.sample([backdrop_id, projector_id, prompter_id], 1 + rng.below(3))
      PlainPatch { ..patch, monitors: ids.map(id => (id, drawn.pick(edit rng, ceilings))) }
    }
    else => patch
  }
}

test "through drawn replacements, undos and removals, two feeds follow the model" (seed: sim.Seed) {
  set_time_limit(2m)
  with_server(() => {
    var rng = random.new(seed)
    installer = set_up().installer
    first = PlainPatch {
      name: "Hall",
      source_id: mixer_id,
      splitter: 340_000,
      monitors: [(backdrop_id, 297_000), (projector_id, none)],
    }

    second = PlainPatch { ..first, name: "Gala", monitors: [(prompter_id, none)] }
    _ = add_feed(installer, second.body())
    var model = Model { histories: [[first], [second]] }
    for _ in 0..80 {
      index = rng.below(2)
      match rng.below(10) {
        0 | 1 => {
          // A device that's drawn freely would seldom be one that an undo needs.
          id = drawn.pick(edit rng, model.histories[index].last_items(2)[0].device_ids())
          expect answer(installer.delete("/devices/{id}")) == model.remove_device(id)
        }
        2..=5 => expect answer(try_undo(installer, index + 1)) == model.undo(index)
        else => {
          patch = draw_change(edit rng, model.patches()[index])
          expect answer(installer.put("/feeds/{index + 1}", patch.body()))
            == model.put(index, patch)
        }
      }

      page = installer.get("/feeds")
      for i, patch in model.patches() { patch.check_shown(page, "items.{i}") }
    }
  })
}
