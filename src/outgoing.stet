// How finished piles become bundles.
import error
import ./bundle { Bundle, BundleNumber, Status, Weights }
import ./card_box { CardCount }
import ./ledger
import ./records { Difference, Note }
import ./stamp { Stamp }
import ./state { State, has_right_start, is_filling }

pub fn find(state: State, number: BundleNumber) -> Bundle { error.found(state.bundles.get(number)) }

pub fn already_mailed() -> error.Error {
  error.conflict("The bundle has been mailed.", code: "already_mailed")
}

// The part of a pile that went into one bundle.
pub data Share { bundle: BundleNumber, cards: CardCount, closes_it: Bool }

// Adds a pile to its destination's oldest open bundle, and what doesn't fit to further ones.
pub fn add_pile(edit state: State, destination: Str, cards: CardCount, now: Moment) -> List<Share> {
  claim result.sum(share => share.cards) == cards
  claim state.bundles.sum_change(old state.bundles, Bundle.cards_inside) == cards
  claim identical(state, State { ..old state, bundles: state.bundles })
  claim only_filled(old state, state, now)
  claim are_saved(result, destination, old state, state)

  var shares = List<Share>(), left = cards
  while left > 0 {
    invariant shares.sum(share => share.cards) == cards - left
    invariant state.bundles.sum_change(old state.bundles, Bundle.cards_inside) == cards - left
    invariant only_filled(old state, state, now)
    invariant are_saved(shares, destination, old state, state)

    (number, found) = bundle_to_fill(state, destination, now)
    var bundle = found
    taken = bundle.fill(left)
    shares.push(Share { bundle: number, cards: taken, closes_it: bundle.status() is :closed })
    state.bundles.put(number, bundle)
    left -= taken
  }

  shares
}

// Each share names a bundle of that destination, and each bundle grew by just its share.
spec fn are_saved(shares: [Share], destination: Str, before: State, after: State) -> Bool {
  shares.all(share => after.bundles.row(share.bundle)?.destination == destination)
    and every number: BundleNumber {
      cards_in(after, number) - cards_in(before, number)
        == shares.sum(share => if share.bundle == number { share.cards } else { 0 })
    }
}

pub spec fn cards_in(state: State, number: BundleNumber) -> Int {
  state.bundles.row(number)?.cards else 0
}

// Whether all that happened to any bundle is that it was made at that time, or filled.
pub spec fn only_filled(before: State, after: State, time: Moment) -> Bool {
  every number: BundleNumber {
    (was, now) = (before.bundles.row(number), after.bundles.row(number))
    is_same_bundle = was?.destination == now?.destination and was?.weights == now?.weights
    was == now
      or (is_filling(was, now)
        and (was is none or is_same_bundle)
        and has_right_start(was, now, time))
  }
}

// A new bundle is returned without being saved.
fn bundle_to_fill(state: State, destination: Str, now: Moment) -> (BundleNumber, Bundle) {
  open = state.bundles.all_with_key(it => it.destination, (destination, Status.open.name))
  if open.limit(1).keys().first() is some(number) {
    return (number, state.bundles.get(number) else panic("an index lists only rows that exist"))
  }

  number = state.bundles.size() + 1
  if state.bundles.has(number) { panic("bundles are numbered without gaps") }
  (number, Bundle { destination, weights: current_weights(state, destination), started: now })
}

fn current_weights(state: State, destination: Str) -> Weights {
  state.weights_of(destination) else panic("destinations are never removed")
}

fn open_bundles(state: State, destination: Str) -> List<BundleNumber> {
  claim every number: BundleNumber {
    result.has(number)
      == (state.bundles.row(number) is some(bundle)
        and bundle.destination == destination
        and bundle.status() is :open)
  }

  state.bundles.all_with_key(it => it.destination, (destination, Status.open.name)).keys()
}

// Gives a destination's open bundles its new weights, which may close them.
pub fn reweigh(edit state: State, destination: Str, weights: Weights) {
  claim state.bundles.sum_change(old state.bundles, Bundle.cards_inside) == 0
  claim every number: BundleNumber {
    (was, now) = ((old state).bundles.row(number), state.bundles.row(number))
    if was is some(bundle) and bundle.destination == destination and bundle.status() is :open {
      now == Bundle { ..bundle, weights }
    } else {
      now == was
    }
  }

  for number in open_bundles(state, destination) {
    _ = state.bundles.update(number, bundle => { bundle.weights = weights })
  }
}

// The manager may give the count that they mean to correct, since a pile may have joined meanwhile.
pub fn recount(
  edit state: State,
  number: BundleNumber,
  count_to_correct: CardCount?,
  counted: CardCount,
  note: Note,
  by: Stamp,
) {
  claim succeeds
    == ((old state).bundles.row(number) is some(was)
      and was.shipment is none
      and (count_to_correct is none or count_to_correct == was.cards))
  claim if fails { identical(state, old state) }
  claim if succeeds { state.bundles.row(number)?.cards == counted }

  bundle = find(state, number)
  if bundle.status() is :mailed { fail already_mailed() }
  if count_to_correct is some(count) and count != bundle.cards {
    stale = error.conflict("isn't the bundle's present count", code: "count_changed")
    fail error.with_field(stale, "expected")
  }

  ledger.record(edit state, Difference {
    of: :bundle(number),
    expected: bundle.cards,
    counted,
    note,
    by,
  })

  put_back(edit state, number, Bundle { ..bundle, cards: counted })
}

// Saves a bundle that was recounted or returned. If it's under its own weight, it goes by its
// destination's weights again, and is open unless it reaches those.
pub fn put_back(edit state: State, number: BundleNumber, take bundle: Bundle) {
  if bundle.status() is :open { bundle.weights = current_weights(state, bundle.destination) }
  state.bundles.put(number, bundle)
}
