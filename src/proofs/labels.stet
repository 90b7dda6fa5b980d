// Why the labels lead each call sign to the scheme's pile.
part of labels

spec fn Label.shows(self, kind: Kind, sign: CallSign) -> Bool {
  if kind is :prefix { @prefixes.has(sign) } else { @exceptions.has(sign) }
}

spec fn place_of(scheme: Scheme, entry: Entry) -> Int {
  scheme.pile_of(entry.destination) else (scheme.piles.size - 1)
}

// All that a label shows is in the directory, and belongs to that pile.
spec fn are_true(labels: [Label], scheme: Scheme) -> Bool {
  every at in 0..labels.size {
    every kind: Kind {
      every sign: CallSign {
        if labels[at].shows(kind, sign) {
          any entry in scheme.entries {
            entry.kind == kind and entry.sign == sign and place_of(scheme, entry) == at
          }
        }
      }
    }
  }
}

// An entry is shown, unless it belongs to the last pile and so does every prefix of it.
spec fn allow_for(labels: [Label], scheme: Scheme, entry: Entry) -> Bool {
  last = scheme.piles.size - 1
  labels.get(place_of(scheme, entry)) is some(label) and label.shows(entry.kind, entry.sign)
    or (place_of(scheme, entry) == last and every other in scheme.entries {
      if other.kind is :prefix and entry.sign.starts_with(other.sign) {
        place_of(scheme, other) == last
      }
    })
}

spec fn are_made_for(labels: [Label], scheme: Scheme) -> Bool {
  labels.size == scheme.piles.size
    and are_true(labels, scheme)
    and directory.is_unambiguous(scheme.entries)
    and every entry in scheme.entries { allow_for(labels, scheme, entry) }
}

proof fn lead_nowhere_else(labels: [Label], scheme: Scheme, call: CallSign, pile: Int) {
  require are_made_for(labels, scheme), lead_to(labels, call, pile)
  claim pile == scheme.pile_for(call)
}

// Counting down from `size` comes to the longest prefix on any label, or shows that there's none.
proof fn lead_somewhere(labels: [Label], call: CallSign, size: Int) {
  require labels.size > 0, size >= 0, have_no_prefix_over(labels, call, size)
  claim any pile in 0..labels.size { lead_to(labels, call, pile) }
  decreases size

  if size > 0 and have_no_prefix_over(labels, call, size - 1) {
    lead_somewhere(labels, call, size - 1)
  }
}

proof fn lead_right(labels: [Label], scheme: Scheme, call: CallSign, pile: Int) {
  require are_made_for(labels, scheme)
  claim lead_to(labels, call, pile) == (pile == scheme.pile_for(call))

  lead_somewhere(labels, call, call.size())
  prove every at in 0..labels.size {
    if lead_to(labels, call, at) { at == scheme.pile_for(call) }
  } by {
    lead_nowhere_else(labels, scheme, call, at)
  }
}
