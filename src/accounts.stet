// Logging in and out, and an admin's routes for accounts. Nobody can sign themselves up, since the
// assets are for the company alone.
import error
import json { Json }
import server/account
import server/http { Anyone, NoLimit, Request, Response, SignedIn, Staff }
import server/members
import server/verbs { Verbs }
import ./access { Role }
import ./state { database }

pub fn add_routes(edit router: http.Router<Text>) {
  router.write("POST /logout", log_out)
  router.write("DELETE /members/:name", remove_member)

  // These hash a password, so they get a longer time limit.
  router.with(members.slow, group => {
    group.write("POST /login", log_in)
    group.write("POST /members", add_member)
    group.write("PUT /me/password", change_password)
  })
}

// server/members limits the rate of this itself.
fn log_in(_: Anyone<NoLimit>, request: Request) -> Response {
  members.log_in_by_name(request, database)
}

fn log_out(caller: SignedIn<Text>, request: Request) -> Response {
  members.log_out(request, caller, database)
}

data NewMember is Json { name: Text, password: Text, role: Role }
data Added is Json { name: Text, role: Role }

// The library's `Staff` is this server's admin: see `staff_role` in main.
fn add_member(admin: Staff<Text>, request: Request, new: NewMember) -> Response {
  hash = members.hash_password(new.password, database)
  database.write(request, admin, (_, tx) => {
    member = members.add_account(edit tx, new.name, hash, database)
    members.set_role(edit tx, member.id, new.role.rank, members.as_staff(admin), database)
    http.json_of(201, Added { name: member.name, role: new.role })
  })
}

// Their uploads and retirements belong to the company, and stay.
fn remove_member(admin: Staff<Text>, request: Request, name: Str) -> Response {
  database.write(request, admin, (_, tx) => {
    // Nobody confirms an email address here, so `by_name` would miss whoever is named by one.
    member = error.found(tx.members.any_by_name(name))
    if member.id == tx.user_id {
      fail error.new(403, "Only another admin can remove you.", code: "outranked")
    }

    // `as_staff` wouldn't cover another admin. The store refuses this change if its own admin has
    // been removed meanwhile, so two can't remove each other.
    members.remove_account(edit tx, member.id, members.allowed_by_app(), database)
    http.empty(204)
  })
}

data PasswordChange is Json { old_password: account.Password, password: account.Password }

fn change_password(caller: SignedIn<Text>, request: Request, change: PasswordChange) -> Response {
  members.new_password(request, caller, change.old_password, change.password, database, (_, me) => {
    me.to_response()
  })
}
