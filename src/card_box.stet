// A box of cards, which is one sorting job.
import ./stamp { Stamp }

// Boxes are numbered from 1, since people have to write the number on the box.
pub type BoxNumber = Int

// 100,000 cards weigh about 300 kg.
pub type CardCount = Int where 0 <= it <= 100_000

// Each claim on a box gets a scheme of its own, and they're numbered from 1.
pub type SchemeNumber = Int where it >= 1

// A held box has cards that no pile was meant for, and waits for a manager. A withdrawn one is a
// sack that was entered by mistake, so its cards were never there.
pub type Status = waiting | claimed | sorted | held | written_off | withdrawn

pub data CardBox {
  label: Text,
  cards: CardCount,
  from_box: BoxNumber? = none,       // A sack has none.
  destinations: List<Text>? = none,  // With none, it may have cards for anywhere.
  status: Status,
  changed: Stamp,                   // who gave it that status
  scheme_number: SchemeNumber = 1,  // of its present scheme, or if it's waiting, of its next
}

// The id of the member who is sorting it.
pub fn CardBox.holder(self) -> Text? {
  if @status is :claimed { @changed.member_id } else { none }
}

pub fn CardBox.may_have(self, destination: Text) -> Bool {
  listed = @destinations else return true
  listed.has(destination)
}

pub fn CardBox.cards_received(self) -> Int {
  if @from_box is none and @status is not :withdrawn { @cards } else { 0 }
}

pub fn CardBox.cards_inside(self) -> Int {
  if @status is :sorted | :withdrawn { 0 } else { @cards }
}
