// The stored data, and the rules that every change to it has to follow. It all belongs to one club,
// whose members may see all of it.
part state/queries

import server/saved_state { Tx }
import server/store
import ./bundle { Bundle, BundleNumber, Weights }
import ./call_sign { CallSign }
import ./card_box { BoxNumber, CardBox }
import ./destination { Destination }
import ./directory { Entry, Kind }
import ./records { Difference, Move }
import ./scheme { Scheme }
import ./shipment { Line, Shipment, ShipmentNumber }

pub data DestinationIndexes { prefix: store.Index<Text>, exception: store.Index<Text> }

pub DestinationIndexes is store.Indexes<Text, Destination> {
  fn add_keys(edit self, _code: Text, destination: Destination) {
    claim every sign: CallSign {
      if destination.prefixes.has(sign) { @prefix.has(Text(sign)) }
    }

    claim every sign: CallSign {
      if destination.exceptions.has(sign) { @exception.has(Text(sign)) }
    }

    for prefix in destination.prefixes { @prefix.add_unique(Text(prefix)) }
    for call in destination.exceptions { @exception.add_unique(Text(call)) }
  }
}

pub data BoxIndexes { status: store.Index<Text>, holder: store.Index<Text> }

pub BoxIndexes is store.Indexes<BoxNumber, CardBox> {
  fn add_keys(edit self, _number: BoxNumber, box: CardBox) {
    @status.add(box.status.name)
    if box.holder() is some(member_id) { @holder.add(member_id) }
  }
}

pub data BundleIndexes {
  status: store.Index<Text>,
  destination: store.Index<(Text, Text)>,  // with the status
}

pub BundleIndexes is store.Indexes<BundleNumber, Bundle> {
  fn add_keys(edit self, _number: BundleNumber, bundle: Bundle) {
    @status.add(bundle.status().name)
    @destination.add((bundle.destination, bundle.status().name))
  }
}

pub data ShipmentIndexes {
  status: store.Index<Text>,
  destination: store.Index<(Text, Text)>,  // with the status
}

pub ShipmentIndexes is store.Indexes<ShipmentNumber, Shipment> {
  fn add_keys(edit self, _number: ShipmentNumber, shipment: Shipment) {
    @status.add(shipment.status().name)
    @destination.add((shipment.destination, shipment.status().name))
  }
}

pub type State {
  pub destinations: store.Table<Text, Destination, store.InMemory, DestinationIndexes> =
    store.Table(),
  pub boxes: store.Table<BoxNumber, CardBox, store.InMemory, BoxIndexes> = store.Table(),
  pub schemes: store.Table<BoxNumber, Scheme> = store.Table(),  // of the claimed boxes
  pub bundles: store.Table<BundleNumber, Bundle, store.InMemory, BundleIndexes> = store.Table(),
  pub reports: store.Table<BoxNumber, List<Move>> = store.Table(),  // of the sorted boxes
  pub differences: store.Table<Int, Difference> = store.Table(),    // in order, from 1
  pub shipments: store.Table<ShipmentNumber, Shipment, store.InMemory, ShipmentIndexes> =
    store.Table(),
}

pub State is store.Tables

pub const database = saved_state.Database<State>.new()

// Volunteers have role 0. This is the first manager's, and each later one has a higher role.
pub const manager_role = 1

// The world has about 200 card bureaus.
const max_destinations = 500
const max_entries = 20_000

// A held box may be opened up to all destinations, since its cards weren't the expected ones.
fn has_same_cards(was: CardBox?, now: CardBox?) -> Bool {
  earlier = was else return true
  later = now else return false
  is_requeued = earlier.status is :held and later.destinations is none
  later.cards == earlier.cards
    and later.from_box == earlier.from_box
    and (later.destinations == earlier.destinations or is_requeued)
}

// Whether a box was a waiting sack, and only its status and its stamp have changed.
fn was_waiting_sack(was: CardBox?, now: CardBox) -> Bool {
  sack = was else return false
  sack.from_box is none and sack == CardBox { ..now, status: :waiting, changed: sack.changed }
}

// Whether a box's scheme number starts at 1, and goes up by one just when a claim is released.
fn has_right_scheme_number(was: CardBox?, now: CardBox?) -> Bool {
  later = now else return false
  earlier = was else return later.scheme_number == 1
  is_released = earlier.status is :claimed and later.status is not :claimed | :sorted
  later.scheme_number - earlier.scheme_number == if is_released { 1 } else { 0 }
}

// Whether a bundle was new or open, lost no card, and took none after it reached mailing weight.
pub fn is_filling(was: Bundle?, now: Bundle?) -> Bool {
  Bundle { weights, cards, .. } = now else return false
  had = was?.cards else 0
  was_light = (cards - 1) * weights.card_milligrams < weights.mailing_grams * 1_000
  was?.status() is none | some(:open)
    and now?.shipment is none
    and (cards == had or (cards > had and was_light))
}

// Whether a new bundle was started at that time, or an older one still has its own start.
pub fn has_right_start(was: Bundle?, now: Bundle?, time: Moment) -> Bool {
  if was is some(bundle) { now?.started == bundle.started } else { now?.started == time }
}

// Whether the difference has both a bundle's old count and its new one. The bundle keeps its
// weights unless the new count falls short of them.
fn is_recount(difference: Difference?, number: BundleNumber, was: Bundle?, now: Bundle?) -> Bool {
  Difference { of, expected, counted, .. } = difference else return false
  bundle = was else return false
  is_short = Bundle { ..bundle, cards: counted }.status() is :open
  of == :bundle(number)
    and bundle.shipment is none
    and now?.shipment is none
    and expected == bundle.cards
    and now?.cards == counted
    and (now?.weights == bundle.weights or is_short)
}

// Whether all that happened to a bundle is that it was put in a shipment.
fn is_mailing(was: Bundle?, now: Bundle?) -> Bool {
  bundle = now else return false
  bundle.shipment is not none and was == Bundle { ..bundle, shipment: none }
}

// Whether a bundle left its shipment with its count. It keeps its weights if it was closed.
fn is_return(was: Bundle?, now: Bundle?) -> Bool {
  mailed = was else return false
  bundle = now else return false
  was_open = Bundle { ..mailed, shipment: none }.status() is :open
  mailed.shipment is not none
    and bundle.shipment is none
    and bundle.cards == mailed.cards
    and (bundle.weights == mailed.weights or was_open)
}

fn State.scheme_suits_box(self, number: BoxNumber) -> Bool {
  @schemes.has(number) == (@boxes.get(number)?.status == :claimed)
}

// If the bundle is mailed, its shipment is for its destination, is still out, and lists it as it
// is.
fn State.is_in_its_shipment(self, number: BundleNumber) -> Bool {
  bundle = @bundles.get(number) else return true
  shipment = @shipments.get(bundle.shipment else return true) else return false
  shipment.status() is :mailed
    and shipment.destination == bundle.destination
    and shipment.bundles.has(Line.of(number, bundle))
}

// The bundles that a shipment lists are mailed in it, unless it's returned, and then none is.
fn State.has_its_bundles(self, number: ShipmentNumber) -> Bool {
  shipment = @shipments.get(number) else return true
  shipment.bundles.all(
    line => (@bundles.get(line.number)?.shipment == number) == (shipment.status() is :mailed)
  )
}

// These seven are proved of all the rows, in a new store and after every change.
pub spec fn State.is_balanced(self) -> Bool {
  @boxes.sum(CardBox.cards_received) + @differences.sum(Difference.extra_cards)
    == @boxes.sum(CardBox.cards_inside) + @bundles.sum(Bundle.cards_inside)
}

spec fn State.has_schemes_of_claimed(self) -> Bool {
  every number: BoxNumber {
    (@schemes.row(number) is not none) == (@boxes.row(number)?.status == :claimed)
  }
}

// Each open bundle is filling to the weights that its destination has now.
spec fn State.has_current_weights(self) -> Bool {
  every number: BundleNumber {
    if @bundles.row(number) is some(bundle) and bundle.status() is :open {
      @destinations.row(bundle.destination)?.weights == bundle.weights
    }
  }
}

// Each mailed bundle is in the shipment that it names. That shipment hasn't been returned, and
// no other that's still out lists the bundle.
pub spec fn State.has_shipments_of_mailed(self) -> Bool {
  (every number: BundleNumber {
    if @bundles.row(number) is some(bundle) and bundle.shipment is some(named) {
      @shipments.row(named) is some(shipment)
        and shipment.returned_by is none
        and shipment.destination == bundle.destination
        and shipment.bundles.has(Line.of(number, bundle))
    }
  })
    and every number: ShipmentNumber {
      if @shipments.row(number) is some(shipment) and shipment.returned_by is none {
        every line in shipment.bundles { @bundles.row(line.number)?.shipment == number }
      }
    }
}

pub spec fn State.mailed_adds_up(self) -> Bool {
  @bundles.sum(Bundle.cards_mailed) == @shipments.sum(Shipment.cards_mailed)
}

// No prefix or exception has two destinations.
spec fn State.is_unambiguous(self) -> Bool {
  every one: Entry {
    every other: Entry {
      if @lists(one) and @lists(other) and one.kind == other.kind and one.sign == other.sign {
        one.destination == other.destination
      }
    }
  }
}

// Nor has one in a scheme's copy of the directory.
spec fn State.has_unambiguous_schemes(self) -> Bool {
  every number: BoxNumber {
    if @schemes.row(number) is some(scheme) { directory.is_unambiguous(scheme.entries) }
  }
}

pub proof fn new_state_is_valid() {
  claim State {}.is_balanced()
  claim State {}.has_schemes_of_claimed()
  claim State {}.has_current_weights()
  claim State {}.has_shipments_of_mailed()
  claim State {}.mailed_adds_up()
  claim State {}.is_unambiguous()
  claim State {}.has_unambiguous_schemes()
}

pub State is saved_state.Stored {
  keeps_members = true

  fn rules(before: State, after: State, edit tx: Tx) {
    State { destinations, boxes, schemes, bundles, reports, differences, shipments } = after

    received = boxes.total_change(before.boxes, CardBox.cards_received)
    recorded = differences.total_change(before.differences, Difference.extra_cards)
    boxed = boxes.total_change(before.boxes, CardBox.cards_inside)
    bundled = bundles.total_change(before.bundles, Bundle.cards_inside)
    kept_balance = tx.keeps_rule(
      "counts balance, or the difference is recorded",
      received + recorded == boxed + bundled,
    )
    proved require kept_balance

    records_stay = differences.all_old_rows(before.differences, _ => false)
      and reports.all_old_rows(before.reports, _ => false)
    kept_records = tx.keeps_rule("a record is never changed or removed", records_stay)
    proved require kept_records

    only_unfinished =
      boxes.all_old_rows(before.boxes, box => box.status is :waiting | :claimed | :held)
    kept_finished =
      tx.keeps_rule("a box that's sorted, written off or withdrawn stays so", only_unfinished)
    proved require kept_finished

    only_holder = boxes.all_changes(before.boxes, (_, was, now) => {
      holder = was?.holder() else return true
      holder == tx.user_id or (tx.role >= manager_role and now?.status == :waiting)
    })

    kept_holder = tx.keeps_rule(
      "only its holder changes a claimed box, though a manager may free it",
      only_holder,
    )
    proved require kept_holder

    for_caller = boxes.all_changes(before.boxes, (_, _, now) => {
      now?.holder() is none or now?.holder() == tx.user_id
    })

    kept_caller = tx.keeps_rule("nobody claims a box in another's name", for_caller)
    proved require kept_caller

    contents_stay = boxes.all_changes(before.boxes, (_, was, now) => has_same_cards(was, now))
    kept_contents = tx.keeps_rule("a box keeps its count and its destinations", contents_stay)
    proved require kept_contents

    only_waiting_sacks = boxes.all_changes(before.boxes, (_, was, now) => {
      box = now else return true
      box.status is not :withdrawn
        or (was_waiting_sack(was, box)
          and box.changed.member_id == tx.user_id
          and box.changed.at == tx.now)
    })

    kept_withdrawals = tx.keeps_rule(
      "only a waiting sack is withdrawn, as it is, with who did it and when",
      only_waiting_sacks,
    )
    proved require kept_withdrawals

    only_by_report = boxes.all_changes(before.boxes, (number, was, now) => {
      now?.status != :sorted or (was?.status == :claimed and reports.has(number))
    })

    only_of_sorted =
      reports.all_changes(before.reports, (number, _, _) => boxes.get(number)?.status == :sorted)
    kept_reports = tx.keeps_rule(
      "a box is sorted by a report, which ends its claim",
      only_by_report and only_of_sorted,
    )
    proved require kept_reports

    bundles_stay = bundles.all_changes(before.bundles, (_, was, now) => {
      was is none or was?.destination == now?.destination
    })

    kept_bundles = tx.keeps_rule("a bundle keeps its destination for good", bundles_stay)
    proved require kept_bundles

    starts_stay =
      bundles.all_changes(before.bundles, (_, was, now) => has_right_start(was, now, tx.now))
    kept_starts = tx.keeps_rule("a bundle is started once, when it's made", starts_stay)
    proved require kept_starts

    new_difference = differences.get(before.differences.size() + 1)
    filled_in_order = bundles.all_changes(before.bundles, (number, was, now) => {
      is_filling(was, now)
        or is_recount(new_difference, number, was, now)
        or is_mailing(was, now)
        or is_return(was, now)
    })

    kept_filling = tx.keeps_rule(
      "but for a recount or the mail, a bundle only fills, and stops at the card that closes it",
      filled_in_order,
    )
    proved require kept_filling

    weights_are_current = bundles.all_changes(before.bundles, (_, was, now) => {
      bundle = now else return true
      is_reopened = was?.status() != :open and bundle.status() is :open
      (was?.weights == bundle.weights and not is_reopened)
        or after.weights_of(bundle.destination) == bundle.weights
    })

    kept_weights = tx.keeps_rule(
      "a bundle that's made, reopened or reweighed gets its destination's weights",
      weights_are_current,
    )
    proved require kept_weights

    mailed_stay = bundles.all_old_rows(before.bundles, bundle => {
      shipments.get(bundle.shipment else return true)?.status() == :returned
    })

    kept_mailed = tx.keeps_rule("a mailed bundle doesn't change until it's returned", mailed_stay)
    proved require kept_mailed

    shipments_stay = shipments.all_changes(before.shipments, (_, was, now) => {
      shipment = now else return false
      was is none or was == Shipment { ..shipment, returned_by: none }
    })

    kept_shipments =
      tx.keeps_rule("a shipment is kept for good, and is returned only once", shipments_stay)
    proved require kept_shipments

    are_shipped = bundles.all_changes(
      before.bundles,
      (number, _, _) => after.is_in_its_shipment(number),
    ) and shipments.all_changes(before.shipments, (number, _, _) => after.has_its_bundles(number))
    tx.guard_rule(
      "a bundle is mailed exactly while a shipment to its destination has it",
      are_shipped,
    )

    sent = bundles.total_change(before.bundles, Bundle.cards_mailed)
    shipped = shipments.total_change(before.shipments, Shipment.cards_mailed)
    kept_sent = tx.keeps_rule(
      "the mailed cards are those in shipments that haven't been returned",
      sent == shipped,
    )
    proved require kept_sent

    // It can be broken from either table, so it looks at the changes to both.
    has_schemes = boxes.all_changes(before.boxes, (number, _, _) => after.scheme_suits_box(number))
      and schemes.all_changes(before.schemes, (number, _, _) => after.scheme_suits_box(number))
    tx.guard_rule("a box has a scheme exactly while it's claimed", has_schemes)

    schemes_stay = schemes.all_changes(before.schemes, (_, was, now) => was is none or now is none)
    kept_schemes = tx.keeps_rule("a scheme is never replaced", schemes_stay)
    proved require kept_schemes

    are_numbered =
      boxes.all_changes(before.boxes, (_, was, now) => has_right_scheme_number(was, now))
    kept_numbers =
      tx.keeps_rule("a box's schemes are numbered from 1, one for each claim", are_numbered)
    proved require kept_numbers

    // Schemes, boxes and bundles name them.
    none_removed = destinations.all_changes(before.destinations, (_, _, now) => now is not none)
    kept_destinations = tx.keeps_rule("a destination is never removed", none_removed)
    proved require kept_destinations

    tx.guard_rule(
      "destinations are limited",
      destinations.size() <= max_destinations,
      message: "There can be at most 500 destinations.",
    )

    has_same_destinations = destinations.all_changes(before.destinations, (_, _, _) => false)
    tx.guard_rule(
      "prefixes and exceptions are limited",
      has_same_destinations or after.entry_count() <= max_entries,
      message: "There can be at most 20,000 prefixes and exceptions.",
    )

    if not tx.skips_proof {
      proved require if before.is_balanced() { after.is_balanced() }
      proved require if before.has_schemes_of_claimed() { after.has_schemes_of_claimed() }
      proved require if before.has_schemes_of_claimed() { has_schemes }
      proved require if before.has_current_weights() { after.has_current_weights() }
      proved require if before.has_shipments_of_mailed() { after.has_shipments_of_mailed() }
      proved require if before.has_shipments_of_mailed() { are_shipped }
      proved require if before.mailed_adds_up() { after.mailed_adds_up() }
      proved require if before.is_unambiguous() { after.is_unambiguous() }
      proved require if before.is_unambiguous() and before.has_unambiguous_schemes() {
        after.has_unambiguous_schemes()
      }
    }
  }
}
