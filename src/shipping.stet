// How bundles leave the club, and come back.
import error
import json { Json }
import ./bundle { Bundle, BundleNumber }
import ./outgoing
import ./records { Note }
import ./shipment { Line, Shipment, ShipmentNumber, max_bundles }
import ./stamp { Stamp }
import ./state { State }

pub fn find(state: State, number: ShipmentNumber) -> Shipment {
  error.found(state.shipments.get(number))
}

pub type PackedCards = Int where 1 <= it <= 100_000

// A bundle, with the count that the manager has packed.
pub data Packed { number: BundleNumber, cards: PackedCards }
pub Packed is Json

pub type Parcel = List<Packed>
  where 1 <= it.size <= max_bundles and has_no_repeats(it), "must have 1 to 200 different bundles"

fn has_no_repeats(parcel: [Packed]) -> Bool {
  every later in 0..parcel.size {
    every earlier in 0..later { parcel[earlier].number != parcel[later].number }
  }
}

// Returns the new shipment's number.
pub fn mail(
  edit state: State,
  destination: Str,
  parcel: Parcel,
  note: Note,
  by: Stamp,
) -> ShipmentNumber {
  claim succeeds == parcel.all(packed => can_mail(old state, destination, packed))
  claim if fails { identical(state, old state) }

  // The shipment has just the bundles and the counts that were given.
  claim if succeeds {
    (old state).shipments.row(result) is none
      and state.shipments.row(result) is some(saved)
      and saved.destination == destination
      and saved.returned_by is none
      and saved.bundles.size == parcel.size
      and parcel.all(
        packed => saved.bundles.any(
          line => line.number == packed.number and line.cards == packed.cards
        )
      )
  }

  claim if succeeds { are_mailed(parcel, result, old state, state) }

  for at, packed in parcel {
    if refusal(state.bundles.get(packed.number), destination, packed.cards) is some(reason) {
      fail error.with_field(reason, "bundles[{at}]")
    }
  }

  number = state.shipments.size() + 1
  var lines = List<Line>()
  for at, packed in parcel {
    invariant are_mailed(parcel[..at], number, old state, state)
    invariant lines.size == at and every i in 0..at {
      (old state).bundles.row(parcel[i].number) is some(was)
        and lines[i] == Line.of(parcel[i].number, was)
    }

    invariant state.bundles.sum_change(old state.bundles, Bundle.cards_inside) == 0
    invariant state.bundles.sum_change(old state.bundles, Bundle.cards_mailed)
      == lines.sum(line => Int(line.cards))

    bundle = state.bundles.get(packed.number) else panic("it was just checked")
    lines.push(Line.of(packed.number, bundle))
    state.bundles.put(packed.number, Bundle { ..bundle, shipment: number })
  }

  lines.sort_by(line => line.number)
  state.shipments.insert(number, Shipment { destination, bundles: lines, note, by })
  number
}

spec fn can_mail(state: State, destination: Str, packed: Packed) -> Bool {
  state.bundles.row(packed.number) is some(bundle)
    and bundle.shipment is none
    and bundle.destination == destination
    and bundle.cards == packed.cards
}

// Those bundles were put in that shipment, and nothing else happened to any.
spec fn are_mailed(
  parcel: [Packed],
  shipment: ShipmentNumber,
  before: State,
  after: State,
) -> Bool {
  every number: BundleNumber {
    if parcel.any(packed => packed.number == number) {
      before.bundles.row(number) is some(was)
        and after.bundles.row(number) == Bundle { ..was, shipment }
    } else {
      after.bundles.row(number) == before.bundles.row(number)
    }
  }
}

// Why a bundle can't be mailed to that destination with that count.
fn refusal(found: Bundle?, destination: Str, cards: PackedCards) -> error.Error? {
  bundle = found else return error.not_found("isn't a bundle")
  if bundle.status() is :mailed { return outgoing.already_mailed() }
  if bundle.destination != destination {
    return error.conflict("is for another destination", code: "wrong_destination")
  }

  if bundle.cards != cards {
    return error.conflict("has another count", code: "count_changed")
  }

  none
}

// Records that a shipment was returned, and makes its bundles the club's again.
pub fn take_back(edit state: State, number: ShipmentNumber, by: Stamp) {
  claim succeeds == ((old state).shipments.row(number) is some(was) and was.returned_by is none)
  claim if fails { identical(state, old state) }
  claim identical(state.differences, old state.differences)
  claim if succeeds {
    (old state).shipments.row(number) is some(was)
      and state.shipments.row(number) == Shipment { ..was, returned_by: by }
      and are_back(was.bundles, number, old state, state)
  }

  shipment = find(state, number)
  if shipment.status() is :returned {
    fail error.conflict("The shipment has been returned.", code: "already_returned")
  }

  for at, line in shipment.bundles {
    invariant are_back(shipment.bundles[..at], number, old state, state)
    invariant state.bundles.sum_change(old state.bundles, Bundle.cards_inside) == 0
    invariant state.bundles.sum_change(old state.bundles, Bundle.cards_mailed)
      == -shipment.bundles[..at].sum(done => Int(done.cards))

    bundle = state.bundles.get(line.number) else panic("bundles are never removed")
    if bundle.shipment != number or bundle.cards != line.cards {
      panic("a mailed bundle doesn't change")
    }

    outgoing.put_back(edit state, line.number, Bundle { ..bundle, shipment: none })
  }

  state.shipments.put(number, Shipment { ..shipment, returned_by: by })
}

// Those bundles left that shipment, and nothing happened to any other. One that had reached its
// weight keeps its weights, and the rest get their destination's.
spec fn are_back(lines: [Line], shipment: ShipmentNumber, before: State, after: State) -> Bool {
  every number: BundleNumber {
    if lines.any(line => line.number == number) {
      before.bundles.row(number) is some(was)
        and after.bundles.row(number) is some(now)
        and was.shipment == shipment
        and now == Bundle { ..was, shipment: none, weights: now.weights }
        and if was.cards * was.weights.card_milligrams >= was.weights.mailing_grams * 1_000 {
          now.weights == was.weights
        } else {
          before.destinations.row(was.destination)?.weights == now.weights
        }
    } else {
      after.bundles.row(number) == before.bundles.row(number)
    }
  }
}
