// The routes by which the manager says where cards go.
import error
import json { Json }
import server/http { Request, Response, SignedIn, Staff }
import server/verbs { Verbs }
import ../bundle { CardMilligrams, MailingGrams, Weights, usual_weights }
import ../call_sign { CallSign }
import ../destination { Code, Destination, Name, Volume }
import ../directory { Entry, Kind }
import ../outgoing
import ../state { State, database }
import ./paging { Page, Paging }

pub fn add_routes(edit router: http.Router<Text>) {
  router.read("GET /destinations", list)
  router.read("GET /destinations/:code", show)
  router.read("GET /lookup", look_up)

  // One destination may have thousands of exceptions.
  router.with(http.Options { max_body: 1 << 20 }, group => {
    group.write("PUT /destinations/:code", save)
  })
}

data DestinationBody {
  name: Name,
  prefixes: List<CallSign>,
  exceptions: List<CallSign>?,
  expected_cards: Volume,
  mailing_grams: MailingGrams?,
  card_milligrams: CardMilligrams?,
}

DestinationBody is Json { null_is_none = false }

// A field that's left out keeps its saved value. A new destination has none, and gets the usual.
fn DestinationBody.applied_to(self, saved: Destination?) -> Destination {
  weights = saved?.weights else usual_weights
  Destination {
    name: @name,
    prefixes: sorted_once(@prefixes),
    exceptions: if @exceptions is some(given) {
      sorted_once(given)
    } else {
      saved?.exceptions else []
    },
    expected_cards: @expected_cards,
    weights: Weights {
      mailing_grams: @mailing_grams else weights.mailing_grams,
      card_milligrams: @card_milligrams else weights.card_milligrams,
    },
  }
}

fn sorted_once(signs: [CallSign]) -> List<CallSign> {
  claim every sign: CallSign { result.has(sign) == signs.has(sign) }

  Set.of(signs).keys().sorted()
}

data DestinationReply is Json {
  name: Name,
  prefixes: List<CallSign>,
  exceptions: List<CallSign>,
  expected_cards: Volume,
  mailing_grams: MailingGrams,
  card_milligrams: CardMilligrams,
}

fn DestinationReply.of(destination: Destination) -> DestinationReply {
  Destination { name, prefixes, exceptions, expected_cards, weights } = destination
  Weights { mailing_grams, card_milligrams } = weights
  DestinationReply { name, prefixes, exceptions, expected_cards, mailing_grams, card_milligrams }
}

data Summary is Json { code: Text, name: Text, expected_cards: Int }

fn list(_: SignedIn<Text>, request: Request, wanted: Paging) -> Page<Summary> {
  database.read(request, state => {
    page = state.destinations.all().page(wanted.from, wanted.limit, (code, destination) => {
      Summary { code, name: destination.name, expected_cards: destination.expected_cards }
    })

    paging.reply(page)
  })
}

// The reply can be edited and sent back to `save`.
fn show(_: SignedIn<Text>, code: Code) -> DestinationReply {
  DestinationReply.of(error.found(database.state().destinations.get(code)))
}

fn save(caller: Staff<Text>, request: Request, code: Str, body: DestinationBody) -> Response {
  // A Code parameter would answer 404, which doesn't help someone who is choosing a new code.
  _ = error.check_field("code", Code.of(code), "must be 1 to 32 capital letters, digits or hyphens")
  database.write(request, caller, (state, _) => {
    check_free(state, code, :prefix, "prefixes", body.prefixes)
    check_free(state, code, :exception, "exceptions", body.exceptions else [])

    status: u16 = if state.destinations.has(code) { 200 } else { 201 }
    http.json_of(status, DestinationReply.of(put(edit state, code, body)))
  })
}

// Returns the destination as it's now saved.
fn put(edit state: State, code: Str, body: DestinationBody) -> Destination {
  claim state.destinations.row(code) == result and has_given(result, body)
  claim if (old state).destinations.row(code) is some(was) { keeps_left_out(was, result, body) }
  claim every entry: Entry {
    state.lists(entry)
      == if entry.destination == code { result.lists(entry) } else { (old state).lists(entry) }
  }

  destination = body.applied_to(state.destinations.get(code))
  state.destinations.put(code, destination)
  outgoing.reweigh(edit state, code, destination.weights)
  destination
}

spec fn has_given(now: Destination, body: DestinationBody) -> Bool {
  now.name == body.name
    and now.expected_cards == body.expected_cards
    and (body.mailing_grams is none or body.mailing_grams == now.weights.mailing_grams)
    and (body.card_milligrams is none or body.card_milligrams == now.weights.card_milligrams)
    and every sign: CallSign {
      now.prefixes.has(sign) == body.prefixes.has(sign)
        and if body.exceptions is some(given) { now.exceptions.has(sign) == given.has(sign) }
    }
}

spec fn keeps_left_out(was: Destination, now: Destination, body: DestinationBody) -> Bool {
  (body.exceptions is not none or now.exceptions == was.exceptions)
    and (body.mailing_grams is not none or now.weights.mailing_grams == was.weights.mailing_grams)
    and (body.card_milligrams is not none
      or now.weights.card_milligrams == was.weights.card_milligrams)
}

// The indexes would refuse a sign that another destination has, but without saying which it is.
fn check_free(state: State, code: Str, kind: Kind, field: Str, signs: [CallSign]) {
  claim if succeeds {
    every entry: Entry {
      if state.lists(entry) and entry.kind == kind and signs.has(entry.sign) {
        entry.destination == code
      }
    }
  }

  for at, sign in signs {
    if state.owners(kind, sign).any(owner => owner != code) {
      taken = error.conflict("belongs to another destination", code: "taken")
      fail error.with_field(taken, "{field}[{at}]")
    }
  }
}

data Lookup is http.Query { call: CallSign }
data LookupReply is Json { destination: Text, by: Kind, matched: CallSign }

fn look_up(_: SignedIn<Text>, request: Request, wanted: Lookup) -> LookupReply {
  database.read(request, state => {
    entry = error.found(directory.look_up(state.directory(), wanted.call))
    LookupReply { destination: entry.destination, by: entry.kind, matched: entry.sign }
  })
}
