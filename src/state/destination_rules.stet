// The rules for destinations, and for their prefixes and exceptions.
part of state

// The world has about 200 card bureaus.
const max_destinations = 500
const max_entries = 20_000

fn check_destinations(before: State, after: State, edit tx: Tx) {
  State { destinations, .. } = after

  // Schemes, boxes and bundles name them.
  none_removed = destinations.all_changes(before.destinations, (_, _, now) => now is not none)
  kept_destinations = tx.keeps_rule("a destination is never removed", none_removed)
  proved require kept_destinations

  // An honest request can go over these two limits, so they aren't proved, and each has a message.
  tx.guard_rule(
    "destinations are limited",
    destinations.size() <= max_destinations,
    message: "There can be at most 500 destinations.",
  )

  // The rules run at every change, and most touch no destination. Those skip counting the entries.
  has_same_destinations = destinations.all_changes(before.destinations, (_, _, _) => false)
  tx.guard_rule(
    "prefixes and exceptions are limited",
    has_same_destinations or after.entry_count() <= max_entries,
    message: "There can be at most 20,000 prefixes and exceptions.",
  )
}

fn State.entry_count(self) -> Int {
  @destinations.all_by(it => it.prefix).count() + @destinations.all_by(it => it.exception).count()
}

// No prefix or exception has two destinations.
spec fn State.is_unambiguous(self) -> Bool {
  every one: Entry {
    every other: Entry {
      if @lists(one) and @lists(other) and one.kind == other.kind and one.sign == other.sign {
        one.destination == other.destination
      }
    }
  }
}

// Nor has one in a scheme's copy of the directory.
spec fn State.has_unambiguous_schemes(self) -> Bool {
  every number: BoxNumber {
    if @schemes.row(number) is some(scheme) { directory.is_unambiguous(scheme.entries) }
  }
}
