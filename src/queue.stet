// How boxes enter the queue and move through it.
import error
import ./card_box { BoxNumber, CardBox, CardCount, Status }
import ./destination { Volume }
import ./directory { Entry }
import ./planner { TableSize }
import ./scheme { Scheme }
import ./stamp { Stamp }
import ./state { State }

// Each claim stores a scheme, which may be large.
const max_claims_per_member = 20

pub fn find(state: State, number: BoxNumber) -> CardBox { error.found(state.boxes.get(number)) }

pub fn add(edit state: State, take box: CardBox) -> BoxNumber {
  number = state.boxes.size() + 1
  state.boxes.insert(number, box)
  number
}

pub fn receive(edit state: State, label: Str, cards: CardCount, by: Stamp) -> BoxNumber {
  add(edit state, CardBox { label, cards, status: :waiting, changed: by })
}

pub fn check_status(box: CardBox, status: Status) {
  if box.status != status {
    fail error.conflict("The box is {box.status}.", code: "not_{status}")
  }
}

pub fn check_holder(box: CardBox, by: Stamp) {
  if box.holder() != by.member_id {
    fail error.forbidden("Someone else has claimed the box.", code: "not_yours")
  }
}

pub fn claim_box(edit state: State, number: BoxNumber, table_size: TableSize, by: Stamp) {
  claim if succeeds {
    state.schemes.row(number) is some(saved) and saved.piles.size <= table_size
  }

  // A box that's waiting can be claimed, unless the member has too many, and is then theirs.
  claim succeeds
    == ((old state).boxes.row(number)?.status == :waiting
      and (old state).boxes.count_by(it => it.holder, by.member_id) < max_claims_per_member)
  claim if succeeds {
    (old state).boxes.row(number) is some(box)
      and state.boxes.row(number) == CardBox { ..box, status: :claimed, changed: by }
  }

  claim if succeeds {
    (old state).boxes.row(number) is some(box)
      and state.schemes.row(number) is some(saved)
      and has_whole_directory(saved, old state)
      and has_piles_for(saved, old state, box)
      and puts_busiest_first(saved, old state, box)
  }

  box = find(state, number)
  check_status(box, :waiting)
  if state.boxes.count_by(it => it.holder, by.member_id) >= max_claims_per_member {
    fail error.conflict("Report or release one of your boxes first.", code: "too_many_claims")
  }

  state.schemes.insert(number, Scheme(state.directory(), box_volumes(state, box), table_size))
  state.boxes.put(number, CardBox { ..box, status: :claimed, changed: by })
}

spec fn has_whole_directory(scheme: Scheme, state: State) -> Bool {
  every entry: Entry { scheme.entries.has(entry) == state.lists(entry) }
}

// Each of the box's destinations is in exactly one pile, and no other destination is in any.
spec fn has_piles_for(scheme: Scheme, state: State, box: CardBox) -> Bool {
  scheme.has_no_repeats() and every code: Text {
    scheme.piles.any(pile => pile.has(code)) == (volume_in(state, box, code) is not none)
  }
}

// If one of the box's destinations has a pile of its own, so does every busier one.
spec fn puts_busiest_first(scheme: Scheme, state: State, box: CardBox) -> Bool {
  every quiet: Text {
    every busy: Text {
      if volume_in(state, box, quiet) is some(fewer) and volume_in(state, box, busy) is some(more) {
        if more > fewer and scheme.piles.has(:finished(quiet)) { scheme.piles.has(:finished(busy)) }
      }
    }
  }
}

// The volume that the manager gave for a destination, unless it's retired or isn't in this box.
spec fn volume_in(state: State, box: CardBox, code: Text) -> Volume? {
  row = try state.destinations.row(code)
  if row.prefixes.size + row.exceptions.size == 0 { return none }
  if box.destinations is some(listed) and not listed.has(code) { return none }
  row.expected_cards
}

fn box_volumes(state: State, box: CardBox) -> Map<Text, Volume> {
  claim every code: Text { result.get(code) == volume_in(state, box, code) }

  var volumes = Map<Text, Volume>()
  for (code, destination) in state.destinations.all().to_list() {
    if destination.is_in_use() and box.may_have(code) { volumes[code] = destination.expected_cards }
  }

  volumes
}

pub fn scheme_of(state: State, number: BoxNumber) -> Scheme {
  check_status(find(state, number), :claimed)
  scheme_of_claimed(state, number)
}

// The caller has checked that the box is claimed.
pub fn scheme_of_claimed(state: State, number: BoxNumber) -> Scheme {
  state.schemes.get(number) else panic("a claimed box has a scheme")
}

pub fn release(edit state: State, number: BoxNumber, by: Stamp, is_manager: Bool) {
  box = find(state, number)
  check_status(box, :claimed)
  if not is_manager { check_holder(box, by) }
  state.schemes.remove(number)
  state.boxes.put(number, CardBox {
    ..box,
    status: :waiting,
    changed: by,
    scheme_number: box.scheme_number + 1,
  })
}

// Marks a claimed box as sorted. The caller has to put its cards somewhere.
pub fn finish(edit state: State, number: BoxNumber, box: CardBox, by: Stamp) {
  state.schemes.remove(number)
  state.boxes.put(number, CardBox { ..box, status: :sorted, changed: by })
}

// Has a held box sorted again from the start, as after adding the prefixes that its cards lacked.
pub fn requeue(edit state: State, number: BoxNumber, by: Stamp) {
  box = find(state, number)
  check_status(box, :held)
  state.boxes.put(number, CardBox { ..box, destinations: none, status: :waiting, changed: by })
}

// Takes a held box's cards out of the sorting, as undeliverable.
pub fn write_off(edit state: State, number: BoxNumber, by: Stamp) {
  box = find(state, number)
  check_status(box, :held)
  state.boxes.put(number, CardBox { ..box, status: :written_off, changed: by })
}

// Strikes out a sack that was entered by mistake. A box made from a pile was never entered, and a
// sack that isn't waiting is being sorted, or has been.
pub fn withdraw(edit state: State, number: BoxNumber, by: Stamp) {
  claim succeeds
    == ((old state).boxes.row(number) is some(box)
      and box.from_box is none
      and box.status is :waiting)
  claim if fails { identical(state, old state) }

  // The sack stays on record, and just its cards leave both sides of the balance.
  claim if succeeds {
    (old state).boxes.row(number) is some(sack)
      and state.boxes.row(number) == CardBox { ..sack, status: :withdrawn, changed: by }
      and state.boxes.sum_change(old state.boxes, CardBox.cards_received) == -sack.cards
      and state.boxes.sum_change(old state.boxes, CardBox.cards_inside) == -sack.cards
  }

  // Nobody's sorting is lost, and no card is recorded as missing.
  claim identical(state, State { ..old state, boxes: state.boxes })
  claim every other: BoxNumber {
    if other != number { state.boxes.row(other) == (old state).boxes.row(other) }
  }

  box = find(state, number)
  if box.status is :withdrawn {
    fail error.conflict("The sack is already withdrawn.", code: "already_withdrawn")
  }

  if box.from_box is not none {
    fail error.conflict("The box is a pile from another box.", code: "not_a_sack")
  }

  check_status(box, :waiting)
  state.boxes.put(number, CardBox { ..box, status: :withdrawn, changed: by })
}
