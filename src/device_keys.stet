// The installer gives each device the one key that it signs in with.
import error
import json { Json }
import server/account { Password }
import server/api_keys_sql
import server/auth
import server/db { Tx }
import server/http { Request, Response }
import server/idempotency_sql
import server/members
import server/verbs { Verbs }
import ./access { Installer }
import ./database { accounts }

pub fn add_routes(edit router: http.Router<Text>) {
  router.with(members.slow, group => group.write("POST /devices/:id/key", issue))
  router.change("DELETE /devices/:id/key", revoke)
}

data Confirmation is Json { password: Password }

// A key outlasts the session that made it, so a stolen session alone mustn't be enough to make one.
fn issue(installer: Installer, request: Request, id: Int, form: Confirmation) -> Response {
  claim before api_keys_sql.add {
    any members.confirm_caller(_, _, password, _) returned _ { password == form.password }
  }

  claim before api_keys_sql.device_key_rights(device_id) { device_id == "{id}" }

  caller = http.caller_of_staff(installer)
  members.confirm_caller(request, caller, form.password, accounts)
  idempotency_sql.write(request, caller, tx => {
    revoke(installer, edit tx, id)
    token = auth.new_prefixed_token("device_")
    options = api_keys_sql.Options { sessions: accounts.sessions() }
    rights = api_keys_sql.device_key_rights("{id}")
    _ = api_keys_sql.add(edit tx, caller, "device {id}", token, options, rights)
    http.json_with_token(201, "key", token)
  })
}

// Fails with 404 if there's no such device. It needn't have a key.
pub fn revoke(installer: Installer, edit tx: Tx, id: Int) {
  _ = error.found(
    tx.one<Int>("select id from {access.devices_to_manage(installer)} where id = {id}")
  )
  api_keys_sql.revoke_device_keys(edit tx, "{id}")
}
