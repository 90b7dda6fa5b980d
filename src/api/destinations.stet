// The routes by which the manager says where cards go.
import error
import json { Json }
import server/http { Request, Response, SignedIn, Staff }
import server/verbs { Verbs }
import ../addressing { Fields }
import ../bundle { CardMilligrams, MailingGrams, Weights }
import ../call_sign { CallSign }
import ../destination { Code, Destination, Name, Volume }
import ../directory { Kind }
import ../state { database }
import ./paging { Page, Paging }

pub fn add_routes(edit router: http.Router<Text>) {
  router.read("GET /destinations", list)
  router.read("GET /destinations/:code", show)
  router.read("GET /lookup", look_up)

  // One destination may have thousands of exceptions.
  router.with(http.Options { max_body: 1 << 20 }, group => {
    group.write("PUT /destinations/:code", save)
  })
}

data DestinationReply is Json {
  name: Name,
  prefixes: List<CallSign>,
  exceptions: List<CallSign>,
  expected_cards: Volume,
  mailing_grams: MailingGrams,
  card_milligrams: CardMilligrams,
}

fn DestinationReply.of(destination: Destination) -> DestinationReply {
  Destination { name, prefixes, exceptions, expected_cards, weights } = destination
  Weights { mailing_grams, card_milligrams } = weights
  DestinationReply { name, prefixes, exceptions, expected_cards, mailing_grams, card_milligrams }
}

data Summary is Json { code: Text, name: Text, expected_cards: Int }

fn list(_: SignedIn<Text>, request: Request, wanted: Paging) -> Page<Summary> {
  database.read(request, state => {
    page = state.destinations.all().page(wanted.from, wanted.limit, (code, destination) => {
      Summary { code, name: destination.name, expected_cards: destination.expected_cards }
    })

    paging.reply(page)
  })
}

// The reply can be edited and sent back to `save`.
fn show(_: SignedIn<Text>, code: Code) -> DestinationReply {
  DestinationReply.of(error.found(database.state().destinations.get(code)))
}

fn save(caller: Staff<Text>, request: Request, code: Str, body: Fields) -> Response {
  check_code(code)
  database.write(request, caller, (state, _) => {
    status: u16 = if state.destinations.has(code) { 200 } else { 201 }
    http.json_of(status, DestinationReply.of(addressing.save(edit state, code, body)))
  })
}

// A Code parameter would answer 404, which doesn't help someone who is choosing a new code. Reading
// it as JSON gives Code's own message, which `Code.of` doesn't.
fn check_code(code: Str) {
  _ = json.decode<Code>(json.quote(code)) catch misfit {
    fail error.with_field(error.bad_request(misfit.reason_as_sentence()), "code")
  }
}

data Lookup is http.Query { call: CallSign }
data LookupReply is Json { destination: Text, by: Kind, matched: CallSign }

fn look_up(_: SignedIn<Text>, request: Request, wanted: Lookup) -> LookupReply {
  database.read(request, state => {
    entry = error.found(directory.look_up(state.directory(), wanted.call))
    LookupReply { destination: entry.destination, by: entry.kind, matched: entry.sign }
  })
}
