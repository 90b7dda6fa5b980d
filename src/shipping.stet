// How bundles leave the club, and come back.
import error
import json { Json }
import ./bundle { Bundle, BundleNumber }
import ./outgoing
import ./records { Note }
import ./shipment { Line, Shipment, ShipmentNumber, max_bundles }
import ./stamp { Stamp }
import ./state { State }

pub fn find(state: State, number: ShipmentNumber) -> Shipment {
  error.found(state.shipments.get(number))
}

pub type PackedCards = Int where 1 <= it <= 100_000

// A bundle, with the count that the manager has packed.
pub data Packed { number: BundleNumber, cards: PackedCards }
pub Packed is Json

pub type Parcel = List<Packed>
  where 1 <= it.size <= max_bundles and has_no_repeats(it), "must have 1 to 200 different bundles"

fn has_no_repeats(parcel: [Packed]) -> Bool {
  every later in 0..parcel.size {
    every earlier in 0..later { parcel[earlier].number != parcel[later].number }
  }
}

// Returns the new shipment's number.
pub fn mail(
  edit state: State,
  destination: Str,
  parcel: Parcel,
  note: Note,
  by: Stamp,
) -> ShipmentNumber {
  for at, packed in parcel {
    if refusal(state.bundles.get(packed.number), destination, packed.cards) is some(reason) {
      fail error.with_field(reason, "bundles[{at}]")
    }
  }

  number = state.shipments.size() + 1
  var lines = List<Line>()
  for packed in parcel {
    bundle = state.bundles.get(packed.number) else panic("it was just checked")
    lines.push(Line.of(packed.number, bundle))
    state.bundles.put(packed.number, Bundle { ..bundle, shipment: number })
  }

  lines.sort_by(line => line.number)
  state.shipments.insert(number, Shipment { destination, bundles: lines, note, by })
  number
}

// Why a bundle can't be mailed to that destination with that count.
fn refusal(found: Bundle?, destination: Str, cards: PackedCards) -> error.Error? {
  bundle = found else return error.not_found("isn't a bundle")
  if bundle.status() is :mailed { return outgoing.already_mailed() }
  if bundle.destination != destination {
    return error.conflict("is for another destination", code: "wrong_destination")
  }

  if bundle.cards != cards {
    return error.conflict("has another count", code: "count_changed")
  }

  none
}

// Records that a shipment was returned, and makes its bundles the club's again.
pub fn take_back(edit state: State, number: ShipmentNumber, by: Stamp) {
  shipment = find(state, number)
  if shipment.status() is :returned {
    fail error.conflict("The shipment has been returned.", code: "already_returned")
  }

  for line in shipment.bundles {
    bundle = state.bundles.get(line.number) else panic("bundles are never removed")
    outgoing.put_back(edit state, line.number, Bundle { ..bundle, shipment: none })
  }

  state.shipments.put(number, Shipment { ..shipment, returned_by: by })
}
