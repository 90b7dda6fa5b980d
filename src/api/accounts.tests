import server/scenarios { TestClient, anonymous, as_user, count_writes_containing, start }
import ./club { with_server }

with scenarios

test "only a manager adds and removes volunteers" {
  with_server(() => {
    maja = club.log_in("maja")
    ana = club.add_volunteer(maja, "ana")
    expect count_writes_containing("ana password") == 0
    expect anonymous().post("/members", club.new_member_body("bor")).status() == 401
    expect ana.post("/members", club.new_member_body("bor")).status() == 403

    people = json.decode<Page<MemberReply>>(maja.get("/members").body).items
    expect people.size == 2
    for person in people {
      expect ana.delete("/members/{person.id}").status() == 403
      expect maja.delete("/members/{person.id}").status()
        == if person.name == "maja" { 403 } else { 204 }
    }

    expect ana.get("/destinations").status() == 401
  })
}

test "a volunteer replaces the password that the manager chose" {
  with_server(() => {
    ana = club.add_volunteer(club.log_in("maja"), "ana")
    changed =
      ana.post("/password", `{"old_password":"ana password","new_password":"only mine now"}`)
    expect as_user("ana").with_login(changed).get("/destinations").status() == 200
    expect anonymous().post("/login", club.new_member_body("ana")).status() == 401
  })
}

fn restart_with(manager: Str) {
  start(["MANAGER_NAME={manager}", "MANAGER_PASSWORD={manager} password"])
}

// Each member's id, by their name.
fn member_ids(manager: TestClient) -> Map<Text, Text> {
  people = json.decode<Page<MemberReply>>(manager.get("/members").body).items
  Map.of(people, person => (person.name, person.id))
}

fn login_status(name: Str) -> Int {
  anonymous().post("/login", club.new_member_body(name)).status()
}

test "a new manager removes the one who has left, for good" {
  club.with_two_bundles((maja, ana) => {
    for body in [`{"cards":298}`, `{"cards":297}`] {
      expect maja.post("/bundles/2/recount", body).status() == 200
    }

    restart_with("luka")
    luka = club.log_in("luka")
    ids = member_ids(luka)
    box = club.receive(maja, 10)
    expect club.claim_box(maja, box, piles: 3).status() == 201
    expect maja.delete("/members/{ids["luka"]}").status() == 403
    expect luka.delete("/members/{ids["luka"]}").status() == 403
    expect ana.delete("/members/{ids["maja"]}").status() == 403
    expect maja.delete("/members/{ids["maja"]}").status() == 403
    expect ana.get("/boxes/{box}").text_at("status") == "claimed"

    expect luka.delete("/members/{ids["maja"]}").status() == 204
    expect maja.get("/boxes").status() == 401 and login_status("maja") == 401
    expect ana.get("/boxes/{box}").text_at("status") == "waiting"
    recorded = ana.get("/differences")
    expect recorded.text_at("items.0.by.name") == "maja"
    expect recorded.text_at("items.1.by.name") == "maja"

    restart_with("maja")
    expect login_status("maja") == 401
    expect member_ids(luka).keys().sorted() == ["ana", "luka"]
  })
}
