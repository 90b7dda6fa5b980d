import tasks
import server/saved_state
import server/scenarios { Reply, TestClient, anonymous, as_user, count_writes_containing, start }
import ../main
import ./club { People, refusal, with_key, with_server }

with scenarios

test "only a manager adds and removes volunteers" {
  club.with_people((People { maja, ana }) => {
    expect count_writes_containing("ana password") == 0
    expect anonymous().post("/members", club.new_member_body("bor")).status() == 401
    expect ana.post("/members", club.new_member_body("bor")).status() == 403

    people = json.decode<Page<MemberReply>>(maja.get("/members").body).items
    expect people.size == 2
    for person in people {
      expect ana.delete("/members/{person.id}").status() == 403
      expect maja.delete("/members/{person.id}").status()
        == if person.name == "maja" { 403 } else { 204 }
    }

    expect ana.get("/destinations").status() == 401
  })
}

test "a volunteer replaces the password that the manager chose" {
  club.with_people((People { ana, .. }) => {
    changed =
      ana.post("/password", `{"old_password":"ana password","new_password":"only mine now"}`)
    expect as_user("ana").with_login(changed).get("/destinations").status() == 200
    expect anonymous().post("/login", club.new_member_body("ana")).status() == 401
  })
}

test "logging out ends that session, and no other" {
  with_server(() => {
    (first, second) = (club.log_in("maja"), club.log_in("maja"))
    expect first.post("/logout", "").status() == 204
    expect first.get("/balance").status() == 401 and second.get("/balance").status() == 200
  })
}

test "a volunteer who is sent twice with one key is added once, and the retry is told so" {
  with_server(() => {
    maja = club.log_in("maja")
    eva = club.new_member_body("eva")
    expect with_key(maja).post("/members", eva).status() == 201
    expect refusal(with_key(maja).post("/members", eva)) == "409 already_done"
    expect member_ids(maja).keys().sorted() == ["eva", "maja"]
  })
}

fn add_named(manager: TestClient, name: Str) -> Reply {
  manager.post(
    "/members",
    json.object().put("name", name).put("password", "a long password").finish(),
  )
}

test "a member's name has up to 64 bytes" {
  (letter, most) = each(("a", 64), ("ž", 32))
  with_server(() => {
    maja = club.log_in("maja")
    expect add_named(maja, letter.repeat(most)).status() == 201
    expect refusal(add_named(maja, letter.repeat(most + 1))) == "400 bad_name"
  })
}

fn restart_with(manager: Str) {
  start(["MANAGER_NAME={manager}", "MANAGER_PASSWORD={manager} password"])
}

// Each member's id, by their name.
fn member_ids(manager: TestClient) -> Map<Text, Text> {
  people = json.decode<Page<MemberReply>>(manager.get("/members").body).items
  Map.of(people, person => (person.name, person.id))
}

fn login_status(name: Str) -> Int {
  anonymous().post("/login", club.new_member_body(name)).status()
}

test "a new manager removes the one who has left, for good" {
  club.with_two_bundles((People { maja, ana }) => {
    for body in [`{"cards":298}`, `{"cards":297}`] {
      expect maja.post("/bundles/2/recount", body).status() == 200
    }

    restart_with("luka")
    luka = club.log_in("luka")
    ids = member_ids(luka)
    box = club.receive(maja, 10)
    expect club.claim_box(maja, box, piles: 3).status() == 201
    expect maja.delete("/members/{ids["luka"]}").status() == 403
    expect luka.delete("/members/{ids["luka"]}").status() == 403
    expect ana.delete("/members/{ids["maja"]}").status() == 403
    expect maja.delete("/members/{ids["maja"]}").status() == 403
    expect ana.get("/boxes/{box}").text_at("status") == "claimed"

    expect luka.delete("/members/{ids["maja"]}").status() == 204
    expect maja.get("/boxes").status() == 401 and login_status("maja") == 401
    expect ana.get("/boxes/{box}").text_at("status") == "waiting"
    recorded = ana.get("/differences")
    expect recorded.text_at("items.0.by.name") == "maja"
    expect recorded.text_at("items.1.by.name") == "maja"

    restart_with("maja")
    expect login_status("maja") == 401
    expect member_ids(luka).keys().sorted() == ["ana", "luka"]
  })
}

fn warns_at_restart_with(manager: Str) -> Bool {
  since = scenarios.checkpoint()
  restart_with(manager)
  since.was_logged("WARNING")
}

test "a restart warns of a handover that failed, and not of a manager who is there" {
  club.with_people((People { maja, ana }) => {
    for name in ["maja", "MAJA"] { expect not warns_at_restart_with(name) }
    expect warns_at_restart_with("ana") and ana.get("/members").status() == 403
    for name in ["nina", "nina", "maja"] { expect not warns_at_restart_with(name) }

    ids = member_ids(maja)
    expect maja.delete("/members/{ids["nina"]}").status() == 403
    expect club.log_in("nina").delete("/members/{ids["maja"]}").status() == 204
    expect warns_at_restart_with("maja") and login_status("maja") == 401
  })
}

// Adds a manager or a volunteer with that name, and then a later manager, Luka, whom it returns.
fn add_before_luka(name: Str, is_manager: Bool) -> TestClient {
  if is_manager {
    expect not warns_at_restart_with(name)
  } else {
    expect club.log_in("maja").post("/members", club.new_member_body(name)).status() == 201
    expect warns_at_restart_with(name)
  }

  expect not warns_at_restart_with("luka")
  club.log_in("luka")
}

test "a present member's name, in any capitals, adds nobody, and warns unless it's a manager's" {
  (name, in_capitals) = each(("nina", "NINA"), ("žiga", "ŽIGA"), ("nina@club.si", "Nina@Club.si"))
  is_manager = each(true, false)
  with_server(() => {
    luka = add_before_luka(name, is_manager)
    before = luka.get("/members").body
    for given in [in_capitals, name] {
      expect warns_at_restart_with(given) == not is_manager
      expect luka.get("/members").body == before
    }
  })
}

test "a used name warns and adds nobody once its member is removed, in any capitals from A to Z" {
  (name, in_capitals) = each(("nina", "NINA"), ("žiga", "žIGA"), ("nina@club.si", "Nina@Club.si"))
  with_server(() => {
    luka = add_before_luka(name, is_manager: each(true, false))
    expect luka.delete("/members/{member_ids(luka)[name]}").status() == 204
    before = luka.get("/members").body
    for given in [in_capitals, name] {
      expect warns_at_restart_with(given) and luka.get("/members").body == before
    }
  })
}

// That's how the server library remembers used names.
test "a removed member's name with a capital outside A to Z is a new one, and adds a manager" {
  with_server(() => {
    luka = add_before_luka("žiga", is_manager: each(true, false))
    expect luka.delete("/members/{member_ids(luka)["žiga"]}").status() == 204
    expect warns_at_restart_with("žiga") and not warns_at_restart_with("ŽIGA")
    expect member_ids(luka).keys().sorted() == ["luka", "maja", "ŽIGA"]
  })
}

// Gives a new data folder two managers as earlier builds did, with the same role.
fn add_old_managers() {
  with saved_state.Store = database.open() {
    if database.members().list().items.is_empty() {
      members.add_admin_from_env("FIRST_NAME", "FIRST_PASSWORD", database, 1)
      members.add_admin_from_env("SECOND_NAME", "SECOND_PASSWORD", database, 1)
    }

    database.close()
  }
}

fn main_on_old_data() -> u8 {
  add_old_managers() catch _ { return 1 }
  main.main()
}

fn with_old_managers(scene: fn()) {
  settings = [
    "FIRST_NAME=maja",
    "FIRST_PASSWORD=maja password",
    "SECOND_NAME=nika",
    "SECOND_PASSWORD=nika password",
  ]
  scenarios.run(main_on_old_data, settings: settings, scene)
}

test "managers from an older data folder can't remove each other, and a later one removes both" {
  with_old_managers(() => {
    restart_with(each("maja", "nika"))
    (maja, nika) = (club.log_in("maja"), club.log_in("nika"))
    ids = member_ids(maja)
    expect maja.delete("/members/{ids["nika"]}").status() == 403
    expect nika.delete("/members/{ids["maja"]}").status() == 403

    restart_with("luka")
    luka = club.log_in("luka")
    for _, id in ids { expect luka.delete("/members/{id}").status() == 204 }
    expect member_ids(luka).keys() == ["luka"]
    expect not warns_at_restart_with("luka")
  })
}

type Manager = maja | nika | luka | tine

// A removal picks its two managers from those that the club has then.
type Step = start_with(Manager) | remove(by: u8, target: u8)
type Steps = List<Step> where it.size <= 8

// A later manager has a higher turn.
data Appointed { name: Text, turn: Int, client: TestClient }

fn appointed(name: Str, turn: Int) -> Appointed {
  Appointed { name, turn, client: club.log_in(name) }
}

fn try_removal(edit managers: List<Appointed>, by: Int, target: Int) {
  (caller, other) = (managers[by], managers[target])
  status = caller.client.delete("/members/{member_ids(caller.client)[other.name]}").status()
  expect status == if other.turn < caller.turn { 204 } else { 403 }
  if status == 204 {
    expect other.client.get("/boxes").status() == 401
    managers.remove(target)
  }
}

test "after any restarts and removals, a manager removes just those who were added earlier" (
  steps: Steps,
) {
  set_time_limit(120s)
  with_old_managers(() => {
    var managers: List<Appointed> = [appointed("maja", 0), appointed("nika", 0)]
    var used_names: Set<Text> = Set.of(["maja", "nika"])

    // The last two steps give most runs a manager who is neither the first nor the last.
    for at, step in steps + [Step.start_with(:luka), Step.start_with(:tine)] {
      match step {
        :start_with(manager) => {
          warns = warns_at_restart_with(manager.name)
          if used_names.add(manager.name) { managers.push(appointed(manager.name, at + 1)) }
          expect warns == not managers.any(present => present.name == manager.name)
        }
        :remove(by, target) =>
          try_removal(edit managers, Int(by) % managers.size, Int(target) % managers.size)
      }

      expect member_ids(managers[0].client).keys().sorted()
        == managers.map(manager => manager.name).sorted()
    }

    // Nobody can remove themselves or a later one, and each is removed by the next who is later.
    for by in 0..managers.size {
      for target in by..managers.size { try_removal(edit managers, by, target) }
    }

    while managers.find_where(manager => manager.turn > managers[0].turn) is some(next) {
      try_removal(edit managers, next, 0)
    }

    expect member_ids(managers[0].client).size == 1
  })
}

test "a manager who acts while being removed keeps no box, and can't remove the successor" {
  with_server(() => {
    maja = club.log_in("maja")
    box = club.receive(maja, 10)
    restart_with("luka")
    luka = club.log_in("luka")
    ids = member_ids(luka)
    (removal, revenge, claimed) = simulate(
      only: [],
      () => tasks.all(
        () => luka.delete("/members/{ids["maja"]}"),
        () => maja.delete("/members/{ids["luka"]}"),
        () => club.claim_box(maja, box, piles: 2),
      ),
    )
    expect removal.status() == 204
    expect revenge.status() is 401 | 403 and claimed.status() is 201 | 401 | 403
    expect member_ids(luka).keys() == ["luka"]
    expect luka.get("/boxes/{box}").text_at("status") == "waiting"
  })
}
