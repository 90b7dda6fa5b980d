// The rules for shipments, and for the bundles that are mailed in them.
part of state

fn check_shipments(before: State, after: State, edit tx: Tx) {
  State { bundles, shipments, .. } = after

  mailed_stay = bundles.all_old_rows(before.bundles, bundle => {
    shipments.get(bundle.shipment else return true)?.status() == :returned
  })

  kept_mailed = tx.keeps_rule("a mailed bundle doesn't change until it's returned", mailed_stay)
  proved require kept_mailed

  shipments_stay = shipments.all_changes(before.shipments, (_, was, now) => {
    shipment = now else return false
    was is none or was == Shipment { ..shipment, returned_by: none }
  })

  kept_shipments =
    tx.keeps_rule("a shipment is kept for good, and is returned only once", shipments_stay)
  proved require kept_shipments

  are_shipped = bundles.all_changes(
    before.bundles,
    (number, _, _) => after.is_in_its_shipment(number),
  ) and shipments.all_changes(before.shipments, (number, _, _) => after.has_its_bundles(number))
  tx.guard_rule(
    "a bundle is mailed exactly while a shipment to its destination has it",
    are_shipped,
  )

  // That rule holds only if bundles and shipments agreed before the change too. `keeps_rule` would
  // try it from any rows at all, so it's proved here, from a fact that `State.rules` keeps true.
  if not tx.skips_proof {
    proved require if before.has_shipments_of_mailed() { are_shipped }
  }

  sent = bundles.total_change(before.bundles, Bundle.cards_mailed)
  shipped = shipments.total_change(before.shipments, Shipment.cards_mailed)
  kept_sent = tx.keeps_rule(
    "the mailed cards are those in shipments that haven't been returned",
    sent == shipped,
  )
  proved require kept_sent
}

// If the bundle is mailed, its shipment is for its destination, is still out, and lists it as it
// is.
fn State.is_in_its_shipment(self, number: BundleNumber) -> Bool {
  bundle = @bundles.get(number) else return true
  shipment = @shipments.get(bundle.shipment else return true) else return false
  shipment.status() is :mailed
    and shipment.destination == bundle.destination
    and shipment.bundles.has(Line.of(number, bundle))
}

// The bundles that a shipment lists are mailed in it, unless it's returned, and then none is.
fn State.has_its_bundles(self, number: ShipmentNumber) -> Bool {
  shipment = @shipments.get(number) else return true
  shipment.bundles.all(
    line => (@bundles.get(line.number)?.shipment == number) == (shipment.status() is :mailed)
  )
}

// Each mailed bundle is in the shipment that it names. That shipment hasn't been returned, and
// no other that's still out lists the bundle.
pub spec fn State.has_shipments_of_mailed(self) -> Bool {
  (every number: BundleNumber {
    if @bundles.row(number) is some(bundle) and bundle.shipment is some(named) {
      @shipments.row(named) is some(shipment)
        and shipment.returned_by is none
        and shipment.destination == bundle.destination
        and shipment.bundles.has(Line.of(number, bundle))
    }
  })
    and every number: ShipmentNumber {
      if @shipments.row(number) is some(shipment) and shipment.returned_by is none {
        every line in shipment.bundles { @bundles.row(line.number)?.shipment == number }
      }
    }
}

pub spec fn State.mailed_adds_up(self) -> Bool {
  @bundles.sum(Bundle.cards_mailed) == @shipments.sum(Shipment.cards_mailed)
}
