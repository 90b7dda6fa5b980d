// Runs the built server at its largest sizes, and checks that what it saved survives a kill.
import exec
import json
import settings
import tasks
import web

const destination_count = 500
const entry_count = 20_000
const password = "a long password"

fn start() -> exec.Child {
  program = settings.program("PROGRAM") else panic("PROGRAM isn't set")
  options = exec.Start {
    output: :pipe,
    error: :inherit,
    env: [
      exec.Variable { name: "MANAGER_NAME", value: "maja" },
      exec.Variable { name: "MANAGER_PASSWORD", value: password },
    ],
    overrides: exec.any_environment(),
  }

  :started(server) = exec.start(program, options) else panic("the server didn't start")
  if Exec.stream(server, :output)?.next() is none { panic("the server didn't start") }
  server
}

fn longest_sign(number: Int) -> Text { "S{number.zero_pad(31)}" }

// Its bundles are the smallest possible, with ten cards each.
fn save_destination(api: web.Client, number: Int, prefix_count: Int) {
  body = json.object()
    .put("name", "Bureau {number}")
    .put("prefixes", List.filled_by(prefix_count, i => longest_sign(number * prefix_count + i)))
    .put("exceptions", List<Text>())
    .put("expected_cards", 1_000_000_000 / (number + 1))
    .put("mailing_grams", 100)
    .put("card_milligrams", 10_000)
    .finish()
  _ = api.request("/destinations/D{number}", web.Request { method: "PUT", body: :json(body) })
}

// Claims a new sack. Returns its number, and how many piles its scheme has.
fn claim_sack(api: web.Client, table_size: Int) -> (Int, Int) {
  sack = json.object().put("label", "Huge").put("cards", 50_000).finish()
  number = api.post_json<json.Tree>("/boxes", sack).at("number").int()
  began = Clock.monotonic()
  scheme = api.post_json<json.Tree>(
    "/boxes/{number}/claim",
    json.object().put("piles", table_size).finish(),
  )
  Console.print("a claim for {table_size} piles took {Clock.monotonic() - began}")
  (number, scheme.at("piles").items().count())
}

fn report(api: web.Client, number: Int, counts: List<Int>) {
  began = Clock.monotonic()
  reply =
    api.post_json<json.Tree>("/boxes/{number}/report", json.object().put("counts", counts).finish())
  Console.print("a report of {counts.size} piles took {Clock.monotonic() - began}")
  if reply.at("moves").items().count() != 10_000 {
    panic("100,000 cards should fill 10,000 bundles")
  }
}

// Takes back the first report, as a manager would if it was mistyped. Its bundles are then all
// open.
fn empty_bundles(api: web.Client) {
  _ = tasks.map_index(10_000, max_tasks: 32, i => {
    _ = api.post_json<json.Tree>("/bundles/{i + 1}/recount", `{"cards":0,"expected":10}`)
  })
}

// Gives the first destination all the exceptions that there can be, and saves it without them.
fn keep_most_exceptions(api: web.Client) {
  required =
    json.object().put("name", "Bureau").put("prefixes", List<Text>()).put("expected_cards", 1)
  exceptions = List.filled_by(entry_count, longest_sign)
  for body in [(copy required).put("exceptions", exceptions).finish(), required.finish()] {
    began = Clock.monotonic()
    _ = api.request("/destinations/D0", web.Request { method: "PUT", body: :json(body) })
    Console.print("a save of {body.size} bytes took {Clock.monotonic() - began}")
  }

  if api.get_json<json.Tree>("/destinations/D0").at("exceptions").items().count() != entry_count {
    panic("exceptions are lost")
  }
}

fn sort_largest_sacks(api: web.Client) {
  save_destination(api, 0, entry_count)
  report(api, claim_sack(api, 2).0, [100_000, 0])
  empty_bundles(api)
  keep_most_exceptions(api)
  report(api, claim_sack(api, 2).0, [100_000, 0])

  for number in 0..destination_count {
    save_destination(api, number, entry_count / destination_count)
  }

  for table_size in [2, 3, 12] {
    if claim_sack(api, table_size).1 != table_size { panic("the scheme should fill the table") }
  }

  (number, pile_count) = claim_sack(api, 1_000)
  found = api.get_json<json.Tree>("/boxes/{number}/lookup?call={longest_sign(entry_count - 1)}")
  if found.at("pile").int() != destination_count {
    panic("the quietest destination should be last")
  }

  report(api, number, List.filled(pile_count - 1, 200) + [0])
}

fn main() {
  url = settings.url("URL") else panic("URL isn't set")
  var api = web.Client { site: web.site(url) }, server = start()
  login = json.object().put("name", "maja").put("password", password).finish()
  token = api.post_json<json.Tree>("/login", login).at("token").text()
  api.auth = web.bearer_from_secret(copy token, url)
  sort_largest_sacks(api)

  _ = exec.stop(server, :kill, 0s)
  server = start()
  balance = api.get_json<json.Tree>("/balance")
  if balance.at("in_closed_bundles").int() != 200_000 { panic("bundles are lost") }
  if balance.at("extra").int() != 150_000 { panic("differences are lost") }
  if balance.at("missing").int() != 100_000 { panic("recounts are lost") }
  if exec.stop(server, :term, 10s) is not :exited(0) { panic("the server didn't stop cleanly") }
}
