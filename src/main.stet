// Tells a venue's technicians which display mode each source and monitor will agree on. Any number
// of copies can share the database. NOTES.md lists the rules that must always hold.

import cores
import settings
import system
import server/api_keys_sql
import server/config
import server/db { Db }
import server/db_query
import server/http
import server/session
import server/session_sql
import ./access
import ./accounts
import ./database
import ./device_keys
import ./devices
import ./errors
import ./feeds
import ./lists
import ./pairings
import ./patching
import ./registration
import ./saved_searches
import ./search
import ./undo

// A set is only saved for the device whose key was checked, and locked, in the same transaction.
claim before registration.save_set(_, device, _) inside db.change {
  any api_keys_sql.lock_device(_, _) returned id { id.to_int() == device.id }
}

// A key is only made for a device, whose earlier keys end in the same transaction.
claim before api_keys_sql.add(_, _, _, _, _, rights, _, _, _) inside db.change {
  any api_keys_sql.device_key_rights(id) returned made {
    identical(made, rights)
      and any api_keys_sql.revoke_device_keys(_, revoked, only_key) returned _ {
        revoked == id and only_key is none
      }
  }
}

// Nothing else saves a set or makes a key, so those functions' claims cover every route.
claim never uses access.own_device except [registration.replace_set]
claim never uses api_keys_sql.add except [device_keys.issue]

// A filter's query may take seconds, so it's only built in a turn, or to check it as it's saved.
claim before db_query.build inside lists.take_turn, saved_searches.save { true }

fn add_routes(edit router: http.Router<Text>) {
  accounts.add_routes(edit router)
  devices.add_routes(edit router)
  device_keys.add_routes(edit router)
  registration.add_routes(edit router)
  search.add_routes(edit router)
  saved_searches.add_routes(edit router)
  pairings.add_routes(edit router)
  feeds.add_routes(edit router)
  patching.add_routes(edit router)
  undo.add_routes(edit router)
  router.health("/healthz", () => true)
}

// HOSTS lists the names that the server answers to, and DATABASE_URL names the database.
fn main() {
  system.private_file_modes()
  host = settings.host("HOST") else "127.0.0.1"
  port = settings.port("PORT") else 8080
  http_config = http.Config { max_body: 65_536, staff_role: access.installer_role }
  session.bearer_only()

  // Check the settings first, since a migration can't be undone.
  http_config.validate(host)

  // The quotas count rows and then add one, which is only safe if transactions are serializable.
  var opened = db.open_from_settings(db.all_serializable())
  opened.migrate<database.Migrations>()
  with Db = opened { accounts.add_installer_from_env() }

  cores.each(config.core_count(port), _ => {
    with Db = opened, session.Sessions = session_sql.in_db() {
      http.serve(host, port, http_config, access.sign_in, errors.render, add_routes)
    }
  })
}
