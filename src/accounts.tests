import server/scenarios
import ./main { password, try_log_in, with_server }

with scenarios

test "only the installer adds technicians and devices" {
  with_server(() => {
    installer = main.log_in("installer")
    ann = main.add_technician(installer, "ann")
    body = `{"name":"ann","password":"another password"}`
    expect installer.post("/technicians", body).status() == 409
    expect ann.post("/technicians", body).status() == 403
    expect ann.get("/technicians").status() == 403
    expect main.enroll(ann, "Stage", "source").status() == 403
    expect try_log_in("ann", "another password").status() == 401
  })
}

test "a technician who is removed loses their session" {
  with_server(() => {
    installer = main.log_in("installer")
    ann = main.add_technician(installer, "ann")
    listed = installer.get("/technicians")
    expect listed.int_at("items.size") == 1 and listed.text_at("items.0.name") == "ann"

    path = "/technicians/{listed.text_at("items.0.id")}"
    expect ann.delete(path).status() == 403
    expect installer.delete(path).status() == 204
    expect ann.post("/logout", "").status() == 401
    expect try_log_in("ann", password).status() == 401
    expect installer.delete(path).status() == 404
    expect installer.delete("/technicians/{try_log_in("installer", password).text_at("id")}")
        .status()
      == 403
  })
}

test "a new password ends the old one and its sessions, and so does logging out" {
  with_server(() => {
    ann = main.add_technician(main.log_in("installer"), "ann")
    body = json.object().put("password", password).put("new_password", "only ann knows").finish()
    renewed = scenarios.as_user("ann").with_login(ann.post("/password", body))
    expect ann.post("/logout", "").status() == 401
    expect try_log_in("ann", password).status() == 401
    expect try_log_in("ann", "only ann knows").status() == 200
    expect renewed.post("/logout", "").status() == 204
    expect renewed.post("/logout", "").status() == 401
  })
}
