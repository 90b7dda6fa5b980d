// Which bundles it's time to mail.
import ./bundle { Bundle, BundleNumber, Status }
import ./shipment { max_bundles }
import ./state { State }

// How long an open bundle may wait.
pub type Days = Int where 0 <= it <= 3_650

// A bundle with no `started` is from before that was kept, and counts as old enough.
fn is_due(bundle: Bundle, days: Days, now: Moment) -> Bool {
  match bundle.status() {
    :closed => true
    :mailed => false
    :open =>
      bundle.cards > 0 and (bundle.started is not some(started) or now - started >= 24h * days)
  }
}

// A destination's due bundles with the lowest numbers, in that order: as many as a shipment takes.
pub fn bundles(
  state: State,
  destination: Str,
  days: Days,
  now: Moment,
) -> List<(BundleNumber, Bundle)> {
  closed = state.bundles.all_with_key(it => it.destination, (destination, Status.closed.name))
  open = state.bundles.all_with_key(it => it.destination, (destination, Status.open.name))
  var found = closed.limit(max_bundles).to_list() + open.to_list()
  found.retain(((_, bundle)) => is_due(bundle, days, now))
  found.sort_by(((number, _)) => number)
  found.truncate(max_bundles)
  found
}
