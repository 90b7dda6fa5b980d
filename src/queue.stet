// How boxes enter the queue and move through it.
import error
import ./card_box { BoxNumber, CardBox, CardCount }
import ./stamp { Stamp }
import ./state { State }

pub fn find(state: State, number: BoxNumber) -> CardBox { error.found(state.boxes.get(number)) }

pub fn add(edit state: State, take box: CardBox) -> BoxNumber {
  number = state.boxes.size() + 1
  state.boxes.insert(number, box)
  number
}

pub fn receive(edit state: State, label: Str, cards: CardCount, by: Stamp) -> BoxNumber {
  add(edit state, CardBox { label, cards, status: :waiting, changed: by })
}
