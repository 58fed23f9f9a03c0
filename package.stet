stet 55 sha384:26ddffcae810c9e652173bd82c143449b901fbec22662ef3d37be99e9c436ea6b13803723d2f2c6d0cbd96cded67af8a

// All that this program may access.
limits src/main.stet
  may listen on ($HOST or 127.0.0.1):($PORT or 8080)
  may connect to $DATABASE_URL

  // One file says which rows a statement can reach. Plain SQL can reach any.
  only src/access may use server/tables
  only src/registration may use src/access.own_device
  only src/device_keys may use api_keys_sql.device_key_rights
  nobody may use db.unchecked

  // Replacing the installer changes roles with no caller to permit it.
  only src/accounts may use members.allowed_by_app, members_sql.member_names
