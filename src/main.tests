// Scenes run the real server beside an empty database, on a simulated network and clock. This file
// has the steps that every module's scenes share.
import json
import sql
import server/db { Schema }
import server/scenarios { Reply, TestClient, anonymous, as_user }
import server/test_db

pub const password: Str = "a password for tests"

pub fn with_server(scene: fn()) { with_rows([], scene) }

pub fn with_rows(inserts: [Sql], scene: fn()) {
  settings: [Str] = ["INSTALLER_NAME=installer", "INSTALLER_PASSWORD={password}"]
  test_db.run(main, database.Migrations.steps, settings: settings, inserts: inserts, scene)
}

pub fn try_log_in(name: Str, guess: Str) -> Reply {
  anonymous().post("/login", json.object().put("name", name).put("password", guess).finish())
}

pub fn log_in(name: Str) -> TestClient { as_user(name).with_login(try_log_in(name, password)) }

pub fn enroll(installer: TestClient, name: Str, kind: Str) -> Reply {
  installer.post("/devices", json.object().put("name", name).put("kind", kind).finish())
}

pub fn add_technician(installer: TestClient, name: Str) -> TestClient {
  body = json.object().put("name", name).put("password", password).finish()
  expect installer.post("/technicians", body).status() == 201
  log_in(name)
}
