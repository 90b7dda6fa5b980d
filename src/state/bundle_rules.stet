// The rules for how a bundle fills and closes.
part of state

fn check_bundles(before: State, after: State, edit tx: Tx) {
  State { bundles, differences, .. } = after

  bundles_stay = bundles.all_changes(before.bundles, (_, was, now) => {
    was is none or was?.destination == now?.destination
  })

  kept_bundles = tx.keeps_rule("a bundle keeps its destination for good", bundles_stay)
  proved require kept_bundles

  starts_stay =
    bundles.all_changes(before.bundles, (_, was, now) => has_right_start(was, now, tx.now))
  kept_starts = tx.keeps_rule("a bundle is started once, when it's made", starts_stay)
  proved require kept_starts

  new_difference = differences.get(before.differences.size() + 1)
  filled_in_order = bundles.all_changes(before.bundles, (number, was, now) => {
    is_filling(was, now)
      or is_recount(new_difference, number, was, now)
      or is_mailing(was, now)
      or is_return(was, now)
  })

  kept_filling = tx.keeps_rule(
    "but for a recount or the mail, a bundle only fills, and stops at the card that closes it",
    filled_in_order,
  )
  proved require kept_filling

  weights_are_current = bundles.all_changes(before.bundles, (_, was, now) => {
    bundle = now else return true
    is_reopened = was?.status() != :open and bundle.status() is :open
    (was?.weights == bundle.weights and not is_reopened)
      or after.weights_of(bundle.destination) == bundle.weights
  })

  kept_weights = tx.keeps_rule(
    "a bundle that's made, reopened or reweighed gets its destination's weights",
    weights_are_current,
  )
  proved require kept_weights
}

// Whether a new bundle was started at that time, or an older one still has its own start.
pub fn has_right_start(was: Bundle?, now: Bundle?, time: Moment) -> Bool {
  if was is some(bundle) { now?.started == bundle.started } else { now?.started == time }
}

// Whether a bundle was new or open, lost no card, and took none after it reached mailing weight.
pub fn is_filling(was: Bundle?, now: Bundle?) -> Bool {
  Bundle { weights, cards, .. } = now else return false
  had = was?.cards else 0
  was_light = (cards - 1) * weights.card_milligrams < weights.mailing_grams * 1_000
  was?.status() is none | some(:open)
    and now?.shipment is none
    and (cards == had or (cards > had and was_light))
}

// Whether the difference has both a bundle's old count and its new one. The bundle keeps its
// weights unless the new count falls short of them.
fn is_recount(difference: Difference?, number: BundleNumber, was: Bundle?, now: Bundle?) -> Bool {
  Difference { of, expected, counted, .. } = difference else return false
  bundle = was else return false
  is_short = Bundle { ..bundle, cards: counted }.status() is :open
  of == :bundle(number)
    and bundle.shipment is none
    and now?.shipment is none
    and expected == bundle.cards
    and now?.cards == counted
    and (now?.weights == bundle.weights or is_short)
}

// Whether all that happened to a bundle is that it was put in a shipment.
fn is_mailing(was: Bundle?, now: Bundle?) -> Bool {
  bundle = now else return false
  bundle.shipment is not none and was == Bundle { ..bundle, shipment: none }
}

// Whether a bundle left its shipment with its count. It keeps its weights if it was closed.
fn is_return(was: Bundle?, now: Bundle?) -> Bool {
  mailed = was else return false
  bundle = now else return false
  was_open = Bundle { ..mailed, shipment: none }.status() is :open
  mailed.shipment is not none
    and bundle.shipment is none
    and bundle.cards == mailed.cards
    and (bundle.weights == mailed.weights or was_open)
}

// Each open bundle is filling to the weights that its destination has now.
spec fn State.has_current_weights(self) -> Bool {
  every number: BundleNumber {
    if @bundles.row(number) is some(bundle) and bundle.status() is :open {
      @destinations.row(bundle.destination)?.weights == bundle.weights
    }
  }
}
