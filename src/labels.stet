// What to write on each pigeonhole, so that a volunteer can sort without the service.
import ./call_sign { CallSign }
import ./scheme { Scheme }

pub data Label { prefixes: List<CallSign> = [], exceptions: List<CallSign> = [] }

// Returns each pile's label. The last pile takes whatever no label covers, so a destination that
// isn't in the box is only mentioned where a prefix on another pile would capture its cards.
pub fn for_scheme(scheme: Scheme) -> List<Label> {
  var places = Map<Text, Size>()
  for at, pile in scheme.piles {
    for code in pile.destinations() { places[code] = at }
  }

  last = scheme.piles.size - 1
  var capturing = Set<Text>()
  for entry in scheme.entries {
    if entry.kind is :prefix and places.get(entry.destination) is some(at) and at != last {
      capturing.add(Text(entry.sign))
    }
  }

  var labels = List.filled(scheme.piles.size, Label {})
  for entry in scheme.entries {
    place = places.get(entry.destination)
    if place is none and not starts_with_any(Text(entry.sign), capturing) { continue }
    edit label = labels[place else last]
    match entry.kind {
      :prefix => label.prefixes.push(entry.sign)
      :exception => label.exceptions.push(entry.sign)
    }
  }

  labels
}

fn starts_with_any(sign: Str, prefixes: Set<Text>) -> Bool {
  for size in 1..=sign.size {
    if prefixes.has(sign.first_bytes(size)) { return true }
  }

  false
}
