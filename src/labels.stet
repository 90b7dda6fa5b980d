// What to write on each pigeonhole, so that a volunteer can sort without the service.
part proofs/labels

import ./call_sign { CallSign }
import ./directory { Entry, Kind }
import ./scheme { Scheme }

pub data Label { prefixes: List<CallSign> = [], exceptions: List<CallSign> = [] }

// Whether a volunteer who reads the labels may put that card on that pile. They look for its call
// sign among the exceptions, then for its longest prefix, and otherwise take the last pile.
pub spec fn lead_to(labels: [Label], call: CallSign, pile: Int) -> Bool {
  if pile < 0 or pile >= labels.size { return false }
  if labels.any(label => label.exceptions.has(call)) { return labels[pile].exceptions.has(call) }
  (pile == labels.size - 1 and have_no_prefix_over(labels, call, 0))
    or any prefix in labels[pile].prefixes {
      call.starts_with(prefix) and have_no_prefix_over(labels, call, prefix.size())
    }
}

spec fn have_no_prefix_over(labels: [Label], call: CallSign, size: Int) -> Bool {
  every label in labels {
    every prefix in label.prefixes {
      if call.starts_with(prefix) { prefix.size() <= size }
    }
  }
}

// Returns each pile's label. The last pile takes whatever no label covers, so a destination that
// isn't in the box is only mentioned where a prefix on another pile would capture its cards.
pub fn for_scheme(scheme: Scheme) -> List<Label> {
  claim result.size == scheme.piles.size
  claim if directory.is_unambiguous(scheme.entries) {
    every call: CallSign {
      every pile: Int {
        lead_to(result, call, pile) == (pile == scheme.pile_for(call))
      }
    }
  } by {
    prove every call: CallSign {
      every pile: Int {
        lead_to(result, call, pile) == (pile == scheme.pile_for(call))
      }
    } by {
      lead_right(result, scheme, call, pile)
    }
  }

  places = places_in(scheme)
  capturing = capturing_prefixes(scheme, places)
  var labels = List.filled(scheme.piles.size, Label {})
  for done, entry in scheme.entries {
    invariant are_true(labels, scheme)
    invariant every i in 0..done { allow_for(labels, scheme, scheme.entries[i]) }

    place = places.get(entry.destination)
    if place is none and not starts_with_any(entry.sign, capturing) { continue }
    labels[place else (scheme.piles.size - 1)].add(entry)
  }

  labels
}

fn Label.add(edit self, entry: Entry) {
  claim every kind: Kind {
    every sign: CallSign {
      @shows(kind, sign)
        == ((old self).shows(kind, sign) or (kind == entry.kind and sign == entry.sign))
    }
  }

  match entry.kind {
    :prefix => @prefixes.push(entry.sign)
    :exception => @exceptions.push(entry.sign)
  }
}

fn places_in(scheme: Scheme) -> Map<Text, Size> {
  claim every code: Text { result.get(code) == scheme.pile_of(code) }

  var places = Map<Text, Size>()
  for at, pile in scheme.piles {
    invariant every code: Text {
      places.get(code) == scheme.piles[..at].find_where(earlier => earlier.has(code))
    }

    codes = pile.destinations()
    spec earlier = places
    for done, code in codes {
      invariant every other: Text {
        places.get(other)
          == if earlier.has(other) or not codes[..done].has(other) {
            earlier.get(other)
          } else {
            some(at)
          }
      }

      if not places.has(code) { places[code] = at }
    }
  }

  places
}

// The prefixes of all the piles but the last.
fn capturing_prefixes(scheme: Scheme, places: Map<Text, Size>) -> Set<Text> {
  claim every entry in scheme.entries {
    if entry.kind is :prefix
        and places.get(entry.destination) is some(at)
        and at != scheme.piles.size - 1 {
      result.has(Text(entry.sign))
    }
  }

  var capturing = Set<Text>()
  for entry in scheme.entries {
    if entry.kind is :prefix
        and places.get(entry.destination) is some(at)
        and at != scheme.piles.size - 1 {
      capturing.add(Text(entry.sign))
    }
  }

  capturing
}

fn starts_with_any(sign: CallSign, prefixes: Set<Text>) -> Bool {
  claim every prefix: CallSign {
    if prefixes.has(Text(prefix)) and sign.starts_with(prefix) { result }
  }

  for size in 1..sign.size() + 1 {
    if prefixes.has(Text(sign).first_bytes(size)) { return true }
  }

  false
}
