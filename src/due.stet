// Which bundles it's time to mail.
import system
import ./bundle { Bundle, BundleNumber, Status }
import ./shipment { max_bundles }
import ./state { State }

// How long an open bundle may wait.
pub type Days = Int where 0 <= it <= 3_650

// A bundle with no `started` is from before that was kept, and counts as old enough.
fn is_due(bundle: Bundle, days: Days, now: Moment) -> Bool {
  claim result
    == if bundle.shipment is not none or bundle.cards == 0 {
      false
    } else if bundle.cards * bundle.weights.card_milligrams
        >= bundle.weights.mailing_grams * 1_000 {
          true
        } else {
          bundle.started is not some(started)
            or now.micros() - started.micros() >= days * 86_400_000_000
        }

  match bundle.status() {
    :closed => true
    :mailed => false
    :open =>
      bundle.cards > 0 and (bundle.started is not some(started) or now - started >= 24h * days)
  }
}

// A destination's due bundles with the lowest numbers, in that order: as many as a shipment takes.
pub fn bundles(
  state: State,
  destination: Str,
  days: Days,
  now: Moment,
) -> List<(BundleNumber, Bundle)> {
  // Each is due, and a shipment of it with that count wouldn't be refused.
  claim result.size <= 200 and every (number, bundle) in result {
    state.bundles.row(number) == bundle
      and is_due(bundle, days, now)
      and bundle.destination == destination
      and bundle.shipment is none
      and bundle.cards > 0
  }

  // None is overlooked, unless the list is full.
  claim if result.size < 200 {
    every number: BundleNumber {
      if state.bundles.row(number) is some(bundle)
          and bundle.destination == destination
          and is_due(bundle, days, now) {
        result.has((number, bundle))
      }
    }
  }

  closed = oldest(state, destination, :closed, max_bundles)
  open = oldest(state, destination, :open, system.no_limit)
  var found = closed + open.filter(((_, bundle)) => is_due(bundle, days, now))
  found.sort_by(((number, _)) => number)
  found.truncate(max_bundles)
  found
}

fn oldest(
  state: State,
  destination: Str,
  status: Status,
  limit: Size,
) -> List<(BundleNumber, Bundle)> {
  claim every (number, bundle) in result {
    state.bundles.row(number) == bundle
      and bundle.destination == destination
      and bundle.status() == status
  }

  claim if result.size < limit {
    every number: BundleNumber {
      if state.bundles.row(number) is some(bundle)
          and bundle.destination == destination
          and bundle.status() == status {
        result.has((number, bundle))
      }
    }
  }

  state.bundles
    .all_with_key(it => it.destination, (destination, status.name))
    .limit(limit)
    .to_list()
}
