// The routes for the club's members. Nobody joins by themselves, since a stranger could then report
// cards that they've never seen.
import json { Json }
import settings
import server/account { Password }
import server/http { Anyone, NoLimit, Request, Response, SignedIn, Staff }
import server/members
import server/verbs { Verbs }
import ../queue
import ../stamp { Stamp }
import ../state { database, manager_role }
import ./paging { Page, Paging }

pub fn add_routes(edit router: http.Router<Text>) {
  router.write("POST /logout", log_out)
  router.read("GET /members", list)
  router.write("DELETE /members/:id", remove_member)

  // These hash a password, so they get a longer time limit.
  router.with(members.slow, group => {
    group.write("POST /login", log_in)
    group.write("POST /password", change_password)
    group.write("POST /members", add_volunteer)
  })
}

// Adds the manager that the environment names, unless that name has been used before. Call it
// before serving, so that nobody is added between reading the roles and giving the next one.
pub fn add_manager_from_env() {
  name = settings.text("MANAGER_NAME") else return

  // The library warns if the name's owner is below the role that it's given, so a present manager's
  // name goes with their own role.
  role = match database.members().by_name(name) {
    some(member) if member.role >= manager_role => member.role
    else => next_manager_role(database.members().list().items)
  }

  members.add_admin_from_env("MANAGER_NAME", "MANAGER_PASSWORD", database, role)
}

// Staff can only remove a member with a lower role, so roles put the managers in order.
fn next_manager_role(everyone: [members.Member]) -> Int {
  claim result >= manager_role and every member in everyone { member.role < result }

  highest = everyone.map(member => member.role).max() else return manager_role
  max(highest + 1, manager_role)
}

// server/members limits the attempts itself.
fn log_in(_: Anyone<NoLimit>, request: Request) -> Response {
  members.log_in_by_name(request, database)
}

fn log_out(caller: SignedIn<Text>, request: Request) -> Response {
  members.log_out(request, caller, database)
}

data PasswordChange is Json { old_password: Password, new_password: Password }

fn change_password(
  caller: SignedIn<Text>,
  request: Request,
  take body: PasswordChange,
) -> Response {
  members.new_password(
    request,
    caller,
    take body.old_password,
    body.new_password,
    database,
    (_, member) => member.to_response(),
  )
}

data MemberReply is Json { id: Text, name: Text, is_manager: Bool }

fn MemberReply.of(member: members.Member) -> MemberReply {
  MemberReply { id: member.id, name: member.name, is_manager: member.role >= manager_role }
}

fn list(_: Staff<Text>, wanted: Paging) -> Page<MemberReply> {
  page = database.members().list(wanted.from, wanted.limit)
  Page { items: page.items.map(MemberReply.of), next: page.next }
}

data NewVolunteer is Json { name: Text, password: Text }

fn add_volunteer(caller: Staff<Text>, request: Request, new: NewVolunteer) -> Response {
  hash = members.hash_password(new.password, database)
  database.write(request, caller, (_, tx) => {
    member = members.add_account(edit tx, new.name, hash, database)
    http.json_of(201, MemberReply.of(member.to_member()))
  })
}

fn remove_member(caller: Staff<Text>, request: Request, id: Str) -> Response {
  database.write(request, caller, (state, tx) => {
    for number in state.boxes.all_with_key(it => it.holder, id).keys() {
      queue.release(edit state, number, Stamp.of(tx), is_manager: true)
    }

    members.remove_account(edit tx, id, members.as_staff(caller), database)
    http.empty(204)
  })
}
