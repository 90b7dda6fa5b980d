// How boxes enter the queue and move through it.
import error
import ./card_box { BoxNumber, CardBox, CardCount, Status }
import ./destination { Volume }
import ./planner { TableSize }
import ./scheme { Scheme }
import ./stamp { Stamp }
import ./state { State }

// Each claim stores a scheme, which may be large.
const max_claims_per_member = 20

pub fn find(state: State, number: BoxNumber) -> CardBox { error.found(state.boxes.get(number)) }

pub fn add(edit state: State, take box: CardBox) -> BoxNumber {
  number = state.boxes.size() + 1
  state.boxes.insert(number, box)
  number
}

pub fn receive(edit state: State, label: Str, cards: CardCount, by: Stamp) -> BoxNumber {
  add(edit state, CardBox { label, cards, status: :waiting, changed: by })
}

fn find_with_status(state: State, number: BoxNumber, status: Status) -> CardBox {
  box = find(state, number)
  if box.status != status {
    fail error.conflict("The box is {box.status}.", code: "not_{status}")
  }

  box
}

fn set_status(edit state: State, number: BoxNumber, status: Status, by: Stamp) {
  state.boxes.put(number, CardBox { ..find(state, number), status, changed: by })
}

pub fn claim_box(edit state: State, number: BoxNumber, table_size: TableSize, by: Stamp) {
  claim if succeeds {
    state.schemes.row(number) is some(saved) and saved.piles.size <= table_size
  }

  box = find_with_status(state, number, :waiting)
  if state.boxes.count_by(it => it.holder, by.member_id) >= max_claims_per_member {
    fail error.conflict("Report or release one of your boxes first.", code: "too_many_claims")
  }

  state.schemes.insert(number, Scheme(state.directory(), expected_cards(state, box), table_size))
  set_status(edit state, number, :claimed, by)
}

fn expected_cards(state: State, box: CardBox) -> Map<Text, Volume> {
  var expected = Map<Text, Volume>()
  for (code, destination) in state.destinations.all().to_list() {
    if destination.is_in_use() and box.may_have(code) {
      expected[code] = destination.expected_cards
    }
  }

  expected
}

pub fn scheme_of(state: State, number: BoxNumber) -> Scheme {
  _ = find_with_status(state, number, :claimed)
  state.schemes.get(number) else panic("a claimed box has a scheme")
}

pub fn release(edit state: State, number: BoxNumber, by: Stamp, is_manager: Bool) {
  box = find_with_status(state, number, :claimed)
  if not is_manager { check_holder(box, by) }
  state.schemes.remove(number)
  set_status(edit state, number, :waiting, by)
}

// Marks a box as sorted, and returns the scheme that it was sorted by. The caller has to put its
// cards somewhere.
pub fn finish(edit state: State, number: BoxNumber, by: Stamp) -> Scheme {
  scheme = scheme_of(state, number)
  check_holder(find(state, number), by)
  state.schemes.remove(number)
  set_status(edit state, number, :sorted, by)
  scheme
}

fn check_holder(box: CardBox, by: Stamp) {
  if box.holder() != by.member_id {
    fail error.forbidden("Someone else has claimed the box.", code: "not_yours")
  }
}

// Has a held box sorted again from the start, as after adding the prefixes that its cards lacked.
pub fn requeue(edit state: State, number: BoxNumber, by: Stamp) {
  box = find_with_status(state, number, :held)
  state.boxes.put(number, CardBox { ..box, destinations: none, status: :waiting, changed: by })
}

// Takes a held box's cards out of the sorting, as undeliverable.
pub fn write_off(edit state: State, number: BoxNumber, by: Stamp) {
  _ = find_with_status(state, number, :held)
  set_status(edit state, number, :written_off, by)
}
