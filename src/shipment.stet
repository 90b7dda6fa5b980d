// The record of the bundles that were mailed together.
import json { Json }
import ./bundle { Bundle, BundleNumber }
import ./card_box { CardCount }
import ./records { Note }
import ./stamp { Stamp }

// Shipments are numbered from 1.
pub type ShipmentNumber = Int

pub const max_bundles = 200

pub type Status = mailed | returned

// A bundle as it was when it was mailed.
pub data Line { number: BundleNumber, cards: CardCount, grams: Int }
pub Line is Json

pub fn Line.of(number: BundleNumber, bundle: Bundle) -> Line {
  Line { number, cards: bundle.cards, grams: bundle.grams() }
}

pub type Lines = List<Line> where it.size <= max_bundles

pub data Shipment {
  destination: Text,
  bundles: Lines,  // lowest number first
  note: Note,
  by: Stamp,
  returned_by: Stamp? = none,
}

pub fn Shipment.status(self) -> Status {
  if @returned_by is none { :mailed } else { :returned }
}

pub fn Shipment.cards(self) -> Int { @bundles.sum(line => Int(line.cards)) }

pub fn Shipment.cards_mailed(self) -> Int {
  if @returned_by is none { @cards() } else { 0 }
}

pub fn Shipment.grams(self) -> Int { @bundles.sum(line => line.grams) }
