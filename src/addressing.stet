// How the manager says where cards go.
import error
import json { Json }
import ./bundle { CardMilligrams, MailingGrams, Weights, usual_weights }
import ./call_sign { CallSign }
import ./destination { Destination, Name, Volume }
import ./directory { Entry, Kind }
import ./outgoing
import ./state { State }

// The fields that the manager gives for a destination.
pub data Fields {
  name: Name,
  prefixes: List<CallSign>,
  exceptions: List<CallSign>?,
  expected_cards: Volume,
  mailing_grams: MailingGrams?,
  card_milligrams: CardMilligrams?,
}

pub Fields is Json { null_is_none = false }

// A field that's left out keeps its saved value. A new destination has none, and gets the usual.
fn Fields.applied_to(self, saved: Destination?) -> Destination {
  weights = saved?.weights else usual_weights
  Destination {
    name: @name,
    prefixes: sorted_once(@prefixes),
    exceptions: if @exceptions is some(given) {
      sorted_once(given)
    } else {
      saved?.exceptions else []
    },
    expected_cards: @expected_cards,
    weights: Weights {
      mailing_grams: @mailing_grams else weights.mailing_grams,
      card_milligrams: @card_milligrams else weights.card_milligrams,
    },
  }
}

fn sorted_once(signs: [CallSign]) -> List<CallSign> {
  claim every sign: CallSign { result.has(sign) == signs.has(sign) }

  Set.of(signs).keys().sorted()
}

// Adds or changes a destination, and returns it as it's now saved.
pub fn save(edit state: State, code: Str, fields: Fields) -> Destination {
  check_free(state, code, :prefix, "prefixes", fields.prefixes)
  check_free(state, code, :exception, "exceptions", fields.exceptions else [])
  put(edit state, code, fields)
}

fn put(edit state: State, code: Str, fields: Fields) -> Destination {
  claim state.destinations.row(code) == result and has_given(result, fields)
  claim if (old state).destinations.row(code) is some(was) { keeps_left_out(was, result, fields) }
  claim every entry: Entry {
    state.lists(entry)
      == if entry.destination == code { result.lists(entry) } else { (old state).lists(entry) }
  }

  destination = fields.applied_to(state.destinations.get(code))
  state.destinations.put(code, destination)
  outgoing.reweigh(edit state, code, destination.weights)
  destination
}

spec fn has_given(now: Destination, fields: Fields) -> Bool {
  now.name == fields.name
    and now.expected_cards == fields.expected_cards
    and (fields.mailing_grams is none or fields.mailing_grams == now.weights.mailing_grams)
    and (fields.card_milligrams is none or fields.card_milligrams == now.weights.card_milligrams)
    and every sign: CallSign {
      now.prefixes.has(sign) == fields.prefixes.has(sign)
        and if fields.exceptions is some(given) { now.exceptions.has(sign) == given.has(sign) }
    }
}

spec fn keeps_left_out(was: Destination, now: Destination, fields: Fields) -> Bool {
  (fields.exceptions is not none or now.exceptions == was.exceptions)
    and (fields.mailing_grams is not none or now.weights.mailing_grams == was.weights.mailing_grams)
    and (fields.card_milligrams is not none
      or now.weights.card_milligrams == was.weights.card_milligrams)
}

// The indexes would refuse a sign that another destination has, but without saying which it is.
fn check_free(state: State, code: Str, kind: Kind, field: Str, signs: [CallSign]) {
  claim if succeeds {
    every entry: Entry {
      if state.lists(entry) and entry.kind == kind and signs.has(entry.sign) {
        entry.destination == code
      }
    }
  }

  for at, sign in signs {
    if state.owners(kind, sign).any(owner => owner != code) {
      taken = error.conflict("belongs to another destination", code: "taken")
      fail error.with_field(taken, "{field}[{at}]")
    }
  }
}
