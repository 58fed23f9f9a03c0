// People log in with a password. The installer adds and removes the technicians.
import json { Json }
import server/account { Password }
import server/db { Page, Tx }
import server/http { Anyone, NoLimit, Request, Response, SignedIn }
import server/members
import server/members_sql
import server/verbs { Verbs }
import ./access { Installer }
import ./database { accounts }
import ./lists { NoQueryNames }

pub fn add_routes(edit router: http.Router<Text>) {
  router.write("POST /logout", log_out)
  router.read("GET /technicians", list_technicians)
  router.change("DELETE /technicians/:id", remove_technician)

  // These hash a password, so they get a longer time limit.
  router.with(members.slow, group => {
    group.write("POST /login", log_in)
    group.write("POST /password", change_password)
    group.change_after("POST /technicians", hash_password, add_technician)
  })
}

// A name is only ever added once, so old settings can't bring back an installer who was replaced.
pub fn add_installer_from_env() {
  members.add_admin_from_env_with(
    "INSTALLER_NAME",
    "INSTALLER_PASSWORD",
    accounts,
    role: access.installer_role,
    (tx, installer) => make_others_technicians(edit tx, installer.id),
  )
}

// A transaction can't read who has which role, so it sets everyone's. Finding the installers before
// it began would miss one that another server was adding.
fn make_others_technicians(edit tx: Tx, installer_id: Str) {
  for id in tx.all<Text>(
    "select id from {members_sql.member_names()} member where id <> {installer_id}"
  ) {
    members.set_role(edit tx, id, access.technician_role, members.allowed_by_app(), accounts)
  }
}

// server/members limits guesses itself.
fn log_in(_: Anyone<NoLimit>, request: Request) -> Response {
  members.log_in_by_name(request, accounts)
}

fn log_out(caller: SignedIn<Text>, request: Request) -> Response {
  members.log_out(request, caller, accounts)
}

data NewPassword is Json { password: Password, new_password: Password }

// This ends the caller's sessions, and the reply has the token of a new one.
fn change_password(caller: SignedIn<Text>, request: Request, form: NewPassword) -> Response {
  members.new_password(request, caller, form.password, form.new_password, accounts, (_, member) => {
    member.to_response()
  })
}

data NewTechnician is Json { name: Text, password: Text }
type Hashed { name: Text, password: members.PasswordHash }

// Hashing is slow, so it's done before the transaction begins.
fn hash_password(_: Installer, _: http.CallKey, new: NewTechnician) -> Hashed {
  Hashed { name: new.name, password: members.hash_password(new.password, accounts) }
}

fn add_technician(_: Installer, edit tx: Tx, new: Hashed) -> Response {
  members.add_account(edit tx, new.name, new.password, accounts).to_member().to_response(201)
}

fn list_technicians(_: Installer, _: NoQueryNames) -> Page<members.Member> {
  items = members_sql.list().items.filter(member => member.role < access.installer_role)
  Page { items, next: none }
}

fn remove_technician(installer: Installer, edit tx: Tx, id: Str) {
  members.remove_account(edit tx, id, members.as_staff(installer), accounts)
}
