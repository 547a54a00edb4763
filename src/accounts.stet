// The routes for accounts. Nobody signs up: the admin adds each postmaster and supervisor.
import error
import json { Json }
import server/account { Password }
import server/http { Anyone, Created, NoLimit, Reply, Request, Response, SignedIn, Staff }
import server/members
import server/verbs { Verbs }
import ./office { Office }
import ./state { database, Post }

pub fn add_routes(edit router: http.Router<Text>) {
  router.write("POST /logout", log_out)
  router.write("DELETE /staff/:name", remove_staff)

  // These hash a password, so they get a longer time limit.
  router.with(members.slow, group => {
    group.write("POST /login", log_in)
    group.write("POST /password", change_password)
    group.write("POST /staff", add_staff)
  })
}

// server/members limits logins itself.
fn log_in(_: Anyone<NoLimit>, request: Request) -> Response {
  members.log_in_by_name(request, database)
}

fn log_out(caller: SignedIn<Text>, request: Request) -> Response {
  members.log_out(request, caller, database)
}

data Passwords is Json { old_password: Password, new_password: Password }

fn change_password(caller: SignedIn<Text>, request: Request, passwords: Passwords) -> Response {
  Passwords { old_password, new_password } = passwords
  members.new_password(request, caller, old_password, new_password, database, (_, member) => {
    http.json_of(200, member)
  })
}

type Role = supervisor | postmaster
data NewStaff is Json { name: Text, password: Text, role: Role, office: Office? }
data StaffView is Json { name: Text, role: Role, office: Office? }

fn add_staff(admin: Staff<Text>, request: Request, new: NewStaff) -> Response {
  post: Post = match (new.role, new.office) {
    (:supervisor, none) => :supervisor
    (:postmaster, some(office)) => :postmaster(office)
    else => fail error.bad_request("A postmaster has an office, and a supervisor has none.")
  }

  hash = members.hash_password(new.password, database)
  database.write(request, admin, (state, tx) => {
    member = members.add_account(edit tx, new.name, hash, database)
    if member.unconfirmed {
      // Otherwise someone who is named by an email address could never be found to be removed.
      members.confirm_address(edit tx, member.id, member.name, members.as_staff(admin), database)
    }

    state.posts.insert(member.id, post)
    Created(StaffView { name: member.name, role: new.role, office: new.office }).respond()
  })
}

// What they uploaded or decided stays, since it's the post office's record.
fn remove_staff(admin: Staff<Text>, request: Request, name: Str) -> Response {
  database.write(request, admin, (state, tx) => {
    member = error.found(tx.members.by_name(name))
    members.remove_account(edit tx, member.id, members.as_staff(admin), database)
    state.posts.remove(member.id)
    http.empty(204)
  })
}
