// The account of every card that the club has received.
import ./records { Difference }
import ./state { State }

// Records a count, unless it was as expected.
pub fn record(edit state: State, take difference: Difference) {
  if difference.counted != difference.expected {
    state.differences.insert(state.differences.size() + 1, difference)
  }
}
