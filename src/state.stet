// The stored data. It all belongs to one club, whose members may see all of it. The rules that
// every change has to follow are in state/, by subject.
part state/queries
part state/count_rules, state/box_rules, state/claim_rules
part state/bundle_rules, state/shipment_rules, state/destination_rules

import server/saved_state { Tx }
import server/store
import ./bundle { Bundle, BundleNumber, Weights }
import ./call_sign { CallSign }
import ./card_box { BoxNumber, CardBox }
import ./destination { Destination }
import ./directory { Entry, Kind }
import ./records { Difference, Move }
import ./scheme { Scheme }
import ./shipment { Line, Shipment, ShipmentNumber }

pub data DestinationIndexes { prefix: store.Index<Text>, exception: store.Index<Text> }

pub DestinationIndexes is store.Indexes<Text, Destination> {
  fn add_keys(edit self, _code: Text, destination: Destination) {
    claim every sign: CallSign {
      if destination.prefixes.has(sign) { @prefix.has(Text(sign)) }
    }

    claim every sign: CallSign {
      if destination.exceptions.has(sign) { @exception.has(Text(sign)) }
    }

    for prefix in destination.prefixes { @prefix.add_unique(Text(prefix)) }
    for call in destination.exceptions { @exception.add_unique(Text(call)) }
  }
}

pub data BoxIndexes { status: store.Index<Text>, holder: store.Index<Text> }

pub BoxIndexes is store.Indexes<BoxNumber, CardBox> {
  fn add_keys(edit self, _number: BoxNumber, box: CardBox) {
    @status.add(box.status.name)
    if box.holder() is some(member_id) { @holder.add(member_id) }
  }
}

pub data BundleIndexes {
  status: store.Index<Text>,
  destination: store.Index<(Text, Text)>,  // with the status
}

pub BundleIndexes is store.Indexes<BundleNumber, Bundle> {
  fn add_keys(edit self, _number: BundleNumber, bundle: Bundle) {
    @status.add(bundle.status().name)
    @destination.add((bundle.destination, bundle.status().name))
  }
}

pub data ShipmentIndexes {
  status: store.Index<Text>,
  destination: store.Index<(Text, Text)>,  // with the status
}

pub ShipmentIndexes is store.Indexes<ShipmentNumber, Shipment> {
  fn add_keys(edit self, _number: ShipmentNumber, shipment: Shipment) {
    @status.add(shipment.status().name)
    @destination.add((shipment.destination, shipment.status().name))
  }
}

pub type State {
  pub destinations: store.Table<Text, Destination, store.InMemory, DestinationIndexes> =
    store.Table(),
  pub boxes: store.Table<BoxNumber, CardBox, store.InMemory, BoxIndexes> = store.Table(),
  pub schemes: store.Table<BoxNumber, Scheme> = store.Table(),  // of the claimed boxes
  pub bundles: store.Table<BundleNumber, Bundle, store.InMemory, BundleIndexes> = store.Table(),
  pub reports: store.Table<BoxNumber, List<Move>> = store.Table(),  // of the sorted boxes
  pub differences: store.Table<Int, Difference> = store.Table(),    // in order, from 1
  pub shipments: store.Table<ShipmentNumber, Shipment, store.InMemory, ShipmentIndexes> =
    store.Table(),
}

pub State is store.Tables

pub const database = saved_state.Database<State>.new()

// Volunteers have role 0. This is the first manager's, and each later one has a higher role.
pub const manager_role = 1

pub State is saved_state.Stored {
  keeps_members = true

  // Every change has to pass these, and is refused for the first rule that it breaks. A rule only
  // looks at the rows that changed. One that's given to `keeps_rule` is proved as well as guarded.
  fn rules(before: State, after: State, edit tx: Tx) {
    check_counts(before, after, edit tx)
    check_boxes(before, after, edit tx)
    check_claims(before, after, edit tx)
    check_bundles(before, after, edit tx)
    check_shipments(before, after, edit tx)
    check_destinations(before, after, edit tx)

    // These are about all the rows, so they never run. Each is proved of a new store, below, and
    // here to stay true. Without a `proved require` in this function, the prover would try the
    // helpers' rules on any two states, and not on the changes that the routes make.
    if not tx.skips_proof {
      proved require if before.is_balanced() { after.is_balanced() }
      proved require if before.has_schemes_of_claimed() { after.has_schemes_of_claimed() }
      proved require if before.has_current_weights() { after.has_current_weights() }
      proved require if before.has_shipments_of_mailed() { after.has_shipments_of_mailed() }
      proved require if before.mailed_adds_up() { after.mailed_adds_up() }
      proved require if before.is_unambiguous() { after.is_unambiguous() }
      proved require if before.is_unambiguous() and before.has_unambiguous_schemes() {
        after.has_unambiguous_schemes()
      }
    }
  }
}

pub proof fn new_state_is_valid() {
  claim State {}.is_balanced()
  claim State {}.has_schemes_of_claimed()
  claim State {}.has_current_weights()
  claim State {}.has_shipments_of_mailed()
  claim State {}.mailed_adds_up()
  claim State {}.is_unambiguous()
  claim State {}.has_unambiguous_schemes()
}
