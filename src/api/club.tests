// What the routes' tests share: a simulated server, its people, and their usual requests.
import json { Json }
import server/scenarios { Reply, TestClient, anonymous, as_user }
import ../ledger { Balance }
import ../main
import ../records { Difference }
import ./paging { Page }

pub fn with_server(scene: fn()) {
  scenarios.run(main.main, settings: ["MANAGER_NAME=maja", "MANAGER_PASSWORD=maja password"], scene)
}

pub fn log_in(name: Str) -> TestClient {
  as_user(name)
    .with_login(anonymous().post("/login", "name={name}&password={name}+password", :form))
}

pub fn new_member_body(name: Str) -> Text {
  json.object().put("name", name).put("password", "{name} password").finish()
}

pub fn add_volunteer(manager: TestClient, name: Str) -> TestClient {
  expect manager.post("/members", new_member_body(name)).status() == 201
  log_in(name)
}

// Returns the new box's number.
pub fn receive(manager: TestClient, cards: Int) -> Int {
  manager.post("/boxes", json.object().put("label", "March").put("cards", cards).finish())
    .int_at("number")
}

pub fn save_destination(manager: TestClient, code: Str, prefixes: List<Text>, expected_cards: Int) {
  body =
    json.object().put("name", code).put("prefixes", prefixes).put("expected_cards", expected_cards)
  expect manager.put("/destinations/{code}", body.finish()).status() is 200 | 201
}

// Maja is the manager, and Ana is a volunteer.
pub data People { maja: TestClient, ana: TestClient }

// Runs a scene in which both are logged in, and nothing else has happened.
pub fn with_people(scene: fn(People)) {
  with_server(() => {
    maja = log_in("maja")
    scene(People { maja, ana: add_volunteer(maja, "ana") })
  })
}

// Runs a scene with four destinations, and 1,000 cards in box 1.
pub fn with_club(scene: fn(People)) {
  with_people((People { maja, ana }) => {
    save_destination(maja, "DARC", ["DK", "DL"], 900)
    save_destination(maja, "ARI", ["I"], 300)
    save_destination(maja, "REF", ["F"], 50)
    save_destination(maja, "SARDINIA", ["IS"], 5)
    expect receive(maja, 1_000) == 1
    scene(People { maja, ana })
  })
}

// Runs a scene in which DARC has an exception and weights of its own. Bundle 1 has 700 cards for
// it, and bundle 2 has 300 for ZRS. Both are open.
pub fn with_two_bundles(scene: fn(People)) {
  with_people((People { maja, ana }) => {
    germany = `{"name":"Germany","prefixes":["DL"],"exceptions":["S51AB"],"expected_cards":900,"mailing_grams":5000,"card_milligrams":4000}`
    slovenia = `{"name":"Slovenia","prefixes":["S5"],"expected_cards":300}`
    expect maja.put("/destinations/DARC", germany).status() == 201
    expect maja.put("/destinations/ZRS", slovenia).status() == 201
    _ = sort(ana, receive(maja, 1_000), [700, 300, 0])
    scene(People { maja, ana })
  })
}

// Runs a scene in which DARC has bundles 1 and 2 closed with 100 cards each, and bundle 3 open with
// 30. ZRS has bundle 4 open with 30. Every card weighs 3 g.
pub fn with_four_bundles(scene: fn(People)) {
  with_people((People { maja, ana }) => {
    set_german_weights(maja, 300, 3_000)
    save_destination(maja, "ZRS", ["S5"], 300)
    _ = sort(ana, receive(maja, 260), [230, 30, 0])
    scene(People { maja, ana })
  })
}

// Runs a scene in which DARC's bundle 1 has 38 cards and weighs 102.6 g, and its bundle 2 has one
// card of 2.7 g.
pub fn with_uneven_bundles(scene: fn(People)) {
  with_people((People { maja, ana }) => {
    set_german_weights(maja, 100, 2_700)
    _ = sort(ana, receive(maja, 39), [39, 0])
    scene(People { maja, ana })
  })
}

pub fn set_german_weights(manager: TestClient, mailing_grams: Int, card_milligrams: Int) {
  germany = json.object().put("name", "Germany").put("prefixes", ["DL"]).put("expected_cards", 900)
  body = germany.put("mailing_grams", mailing_grams).put("card_milligrams", card_milligrams)
  expect manager.put("/destinations/DARC", body.finish()).status() is 200 | 201
}

pub fn claim_box(member: TestClient, number: Int, piles: Int) -> Reply {
  member.post("/boxes/{number}/claim", json.object().put("piles", piles).finish())
}

// The destinations on each pile of a scheme.
pub fn piles_in(scheme: Reply) -> List<List<Text>> {
  List.filled_by(
    scheme.int_at("piles.size"),
    at => json.decode<List<Text>>(scheme.json_at("piles.{at}.destinations")),
  )
}

pub fn report(member: TestClient, number: Int, counts: List<Int>) -> Reply {
  member.post("/boxes/{number}/report", json.object().put("counts", counts).finish())
}

// Each bundle is its number and its cards.
pub fn mail_bundles(manager: TestClient, destination: Str, bundles: [(Int, Int)]) -> Reply {
  given = bundles.map(((number, cards)) => Counted { number, cards })
  manager.post(
    "/shipments",
    json.object().put("destination", destination).put("bundles", given).finish(),
  )
}

data Counted is Json { number: Int, cards: Int }

// Claims a box for a table with a pile for each count, and reports them.
pub fn sort(member: TestClient, number: Int, counts: List<Int>) -> Reply {
  expect claim_box(member, number, counts.size).status() == 201
  reply = report(member, number, counts)
  expect reply.status() == 201
  reply
}

// The same member, whose requests all have one idempotency key.
pub fn with_key(member: TestClient) -> TestClient { member.with_header("idempotency-key", "once") }

pub fn refusal(reply: Reply) -> Text { "{reply.status()} {reply.text_at("error")}" }

// The numbers of the boxes, bundles or shipments on a page, in order.
pub fn listed(member: TestClient, path: Str) -> List<Int> {
  reply = member.get(path)
  List.filled_by(reply.int_at("items.size"), at => reply.int_at("items.{at}.number"))
}

pub fn balance(member: TestClient) -> Balance { json.decode<Balance>(member.get("/balance").body) }

// Newest first.
pub fn differences(member: TestClient) -> List<Difference> {
  json.decode<Page<Difference>>(member.get("/differences").body).items
}

// A bundle's destination, status, cards and grams, as in "DARC open 30 90g".
pub fn bundle_at(member: TestClient, number: Int) -> Text {
  bundle = member.get("/bundles/{number}")
  (destination, status) = (bundle.text_at("destination"), bundle.text_at("status"))
  "{destination} {status} {bundle.int_at("cards")} {bundle.int_at("grams")}g"
}
