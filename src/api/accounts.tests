import server/scenarios { anonymous, as_user, count_writes_containing }
import ./club { with_server }

with scenarios

test "only a manager adds and removes volunteers" {
  with_server(() => {
    maja = club.log_in("maja")
    ana = club.add_volunteer(maja, "ana")
    expect count_writes_containing("ana password") == 0
    expect anonymous().post("/members", club.new_member_body("bor")).status() == 401
    expect ana.post("/members", club.new_member_body("bor")).status() == 403

    people = json.decode<Page<MemberReply>>(maja.get("/members").body).items
    expect people.size == 2
    for person in people {
      expect ana.delete("/members/{person.id}").status() == 403
      expect maja.delete("/members/{person.id}").status()
        == if person.name == "maja" { 403 } else { 204 }
    }

    expect ana.get("/destinations").status() == 401
  })
}

test "a volunteer replaces the password that the manager chose" {
  with_server(() => {
    ana = club.add_volunteer(club.log_in("maja"), "ana")
    changed =
      ana.post("/password", `{"old_password":"ana password","new_password":"only mine now"}`)
    expect as_user("ana").with_login(changed).get("/destinations").status() == 200
    expect anonymous().post("/login", club.new_member_body("ana")).status() == 401
  })
}
