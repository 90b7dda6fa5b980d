// Runs the built server at its largest sizes, and checks that what it saved survives a kill.
import exec
import json { Json }
import settings
import tasks
import web

const destination_count = 500
const entry_count = 20_000
const password = "a long password"

fn start() -> exec.Child {
  program = settings.program("PROGRAM") else panic("PROGRAM isn't set")
  options = exec.Start {
    output: :pipe,
    error: :inherit,
    env: [
      exec.Variable { name: "MANAGER_NAME", value: "maja" },
      exec.Variable { name: "MANAGER_PASSWORD", value: password },
    ],
    overrides: exec.any_environment(),
  }

  :started(server) = exec.start(program, options) else panic("the server didn't start")
  if Exec.stream(server, :output)?.next() is none { panic("the server didn't start") }
  server
}

fn longest_sign(number: Int) -> Text { "S{number.zero_pad(31)}" }

// Its bundles are the smallest possible, with ten cards each.
fn save_destination(api: web.Client, number: Int, prefix_count: Int, volume: Int) {
  body = json.object()
    .put("name", "Bureau {number}")
    .put("prefixes", List.filled_by(prefix_count, i => longest_sign(number * prefix_count + i)))
    .put("exceptions", List<Text>())
    .put("expected_cards", volume)
    .put("mailing_grams", 100)
    .put("card_milligrams", 10_000)
    .finish()
  _ = api.request("/destinations/D{number}", web.Request { method: "PUT", body: :json(body) })
}

// Claims a new sack. Returns its number, and how many piles its scheme has.
fn claim_sack(api: web.Client, table_size: Int) -> (Int, Int) {
  sack = json.object().put("label", "Huge").put("cards", 50_000).finish()
  number = api.post_json<json.Tree>("/boxes", sack).at("number").int()
  began = Clock.monotonic()
  scheme = api.post_json<json.Tree>(
    "/boxes/{number}/claim",
    json.object().put("piles", table_size).finish(),
  )
  Console.print("a claim for {table_size} piles took {Clock.monotonic() - began}")
  (number, scheme.at("piles").items().count())
}

// The largest report has twice the cards of the largest sack, so it has to be confirmed.
fn report(api: web.Client, number: Int, counts: List<Int>) {
  began = Clock.monotonic()
  body = json.object().put("counts", counts).put("confirm", true).finish()
  reply = api.post_json<json.Tree>("/boxes/{number}/report", body)
  Console.print("a report of {counts.size} piles took {Clock.monotonic() - began}")
  if reply.at("moves").items().count() != 10_000 {
    panic("100,000 cards should fill 10,000 bundles")
  }
}

// Takes back the first report, as a manager would if it was mistyped. Its bundles are then all
// open.
fn empty_bundles(api: web.Client) {
  _ = tasks.map_index(10_000, max_tasks: 32, i => {
    _ = api.post_json<json.Tree>("/bundles/{i + 1}/recount", `{"cards":0,"expected":10}`)
  })
}

// Gives the first destination all the exceptions that there can be, and saves it without them.
fn keep_most_exceptions(api: web.Client) {
  required =
    json.object().put("name", "Bureau").put("prefixes", List<Text>()).put("expected_cards", 1)
  exceptions = List.filled_by(entry_count, longest_sign)
  for body in [(copy required).put("exceptions", exceptions).finish(), required.finish()] {
    began = Clock.monotonic()
    _ = api.request("/destinations/D0", web.Request { method: "PUT", body: :json(body) })
    Console.print("a save of {body.size} bytes took {Clock.monotonic() - began}")
  }

  if api.get_json<json.Tree>("/destinations/D0").at("exceptions").items().count() != entry_count {
    panic("exceptions are lost")
  }
}

fn sort_largest_sacks(api: web.Client) {
  save_destination(api, 0, entry_count, 1_000_000_000)
  report(api, claim_sack(api, 2).0, [100_000, 0])
  empty_bundles(api)
  if not read_all(api, "due").is_empty() { panic("empty bundles shouldn't be due") }
  keep_most_exceptions(api)
  report(api, claim_sack(api, 2).0, [100_000, 0])

  for number in 0..destination_count {
    save_destination(api, number, entry_count / destination_count, 1_000_000_000 / (number + 1))
  }

  for table_size in [2, 3, 12] {
    if claim_sack(api, table_size).1 != table_size { panic("the scheme should fill the table") }
  }

  (number, pile_count) = claim_sack(api, 1_000)
  found = api.get_json<json.Tree>("/boxes/{number}/lookup?call={longest_sign(entry_count - 1)}")
  if found.at("pile").int() != destination_count {
    panic("the quietest destination should be last")
  }

  report(api, number, List.filled(pile_count - 1, 200) + [0])
}

// Returns the items on all the pages of /due or of /shipments, which ignores `days`.
fn read_all(api: web.Client, list: Str) -> List<Parcel> {
  began = Clock.monotonic()
  var items = List<Parcel>(), from = ""
  loop {
    page = api.get_json<Page>("/{list}?days=0&limit=200&from={from}")
    items.extend(page.items)
    from = page.next else break
  }

  Console.print("reading {items.size} items of /{list} took {Clock.monotonic() - began}")
  items
}

data Packed is Json { number: Int, cards: Int }
data Parcel is Json { destination: Text, bundles: List<Packed> }
data Page is Json { items: List<Parcel>, next: Text? }

// Sends a write twice under one key, and returns the reply that both have to get.
fn post_twice(api: web.Client, path: Url, body: web.Body, key: Str) -> json.Tree {
  request = web.Request { method: "POST", body, headers: [("idempotency-key", key)] }
  began = Clock.monotonic()
  first = api.request(path, request)
  Console.print("a write to {Str(path)} took {Clock.monotonic() - began}")
  if api.request(path, request).body != first.body { panic("a retry should get the first reply") }
  json.decode<json.Tree>(first.body)
}

// Gives every destination as many due bundles as are listed, and mails 200 of those lists. The
// first has the fullest bundles and the longest note, and is returned.
fn mail_largest_shipments(api: web.Client) {
  for _ in 0..9 {
    (number, pile_count) = claim_sack(api, 1_000)
    report(api, number, List.filled(pile_count - 1, 200) + [0])
  }

  for number in 1..=200 {
    _ = api.post_json<json.Tree>("/bundles/{number}/recount", `{"cards":100000}`)
  }

  due = read_all(api, "due")
  if due.count(parcel => parcel.bundles.size == 200) != destination_count {
    panic("due bundles are left out")
  }

  fullest = json.object()
    .put("destination", "D0")
    .put("bundles", due[0].bundles)
    .put("note", "\n".repeat(2_000))
  mailed = post_twice(api, "/shipments", :json(fullest.finish()), "out")
  if mailed.at("cards").int() != 20_000_000 { panic("the shipment should have every card") }
  _ = post_twice(api, "/shipments/1/return", :empty, "back")

  for parcel in due[1..201] {
    _ = api.post_json<json.Tree>("/shipments", json.encode(parcel))
  }

  if read_all(api, "shipments").size != 200 { panic("shipments are left out") }
}

// Enters and withdraws a full page of the largest sacks, with the longest labels.
fn withdraw_largest_sacks(api: web.Client) {
  sack = json.object().put("label", "x".repeat(200)).put("cards", 50_000).finish()
  numbers = List.filled_by(200, _ => api.post_json<json.Tree>("/boxes", sack).at("number").int())
  _ = post_twice(api, "/boxes/{numbers[0]}/withdraw", :empty, "mistake")
  _ = tasks.map(numbers[1..], max_tasks: 32, number => {
    _ = api.request("/boxes/{number}/withdraw", web.Request { method: "POST" })
  })
}

// Leaves two destinations with the largest volume, and the rest with none.
fn plan_for_most_idle(api: web.Client) {
  for number in 0..destination_count {
    volume = if number < 2 { 1_000_000_000 } else { 0 }
    save_destination(api, number, entry_count / destination_count, volume)
  }

  for table_size in [2, 3] {
    (number, _) = claim_sack(api, table_size)
    first = api.get_json<json.Tree>("/boxes/{number}/scheme").at("piles").item(0)
    if not first.at("is_finished").bool() { panic("a busy destination should be finished") }
  }
}

fn main() {
  url = settings.url("URL") else panic("URL isn't set")
  var api = web.Client { site: web.site(url) }, server = start()
  login = json.object().put("name", "maja").put("password", password).finish()
  token = api.post_json<json.Tree>("/login", login).at("token").text()
  api.auth = web.bearer_from_secret(copy token, url)
  sort_largest_sacks(api)

  _ = exec.stop(server, :kill, 0s)
  server = start()
  balance = api.get_json<json.Tree>("/balance")
  if balance.at("in_closed_bundles").int() != 200_000 { panic("bundles are lost") }
  if balance.at("extra").int() != 150_000 { panic("differences are lost") }
  if balance.at("missing").int() != 100_000 { panic("recounts are lost") }

  mail_largest_shipments(api)
  _ = exec.stop(server, :kill, 0s)
  server = start()
  if api.get_json<json.Tree>("/balance").at("mailed").int() != 400_000 {
    panic("shipments are lost")
  }

  before = api.get_json<json.Tree>("/balance")
  withdraw_largest_sacks(api)
  _ = exec.stop(server, :kill, 0s)
  server = start()
  if api.get_json<json.Tree>("/balance") != before { panic("withdrawn sacks still count") }
  withdrawn = api.get_json<json.Tree>("/boxes?status=withdrawn&limit=200")
  if withdrawn.at("items").items().count() != 200 { panic("withdrawn sacks are lost") }

  plan_for_most_idle(api)
  if exec.stop(server, :term, 10s) is not :exited(0) { panic("the server didn't stop cleanly") }
}
