// The places that cards are mailed to, as the manager describes them.
import ./bundle { Weights }
import ./call_sign { CallSign }
import ./directory { Entry }

// A destination's short name, such as "DARC", which is written on its piles and bundles.
pub type Code = Text
  where 1 <= it.size <= 32 and it.bytes.all(byte => byte is 'A'..='Z' | '0'..='9' | '-'),
    "must be 1 to 32 capital letters, digits or hyphens"

pub type Name = Text where not it.is_blank() and it.size <= 200, "must have 1 to 200 bytes of text"

// How many cards are expected, in any period that's the same for all destinations.
pub type Volume = Int where 0 <= it <= 1_000_000_000

pub data Destination {
  name: Name,
  prefixes: List<CallSign>,
  exceptions: List<CallSign>,  // whole call signs that come here whatever their prefix is
  expected_cards: Volume,
  weights: Weights,
}

// The manager retires a destination by taking away all that leads to it.
pub fn Destination.is_in_use(self) -> Bool { not (@prefixes.is_empty() and @exceptions.is_empty()) }

// Its part of the directory.
pub fn Destination.entries(self, code: Text) -> List<Entry> {
  claim every entry: Entry {
    result.has(entry) == (entry.destination == code and @lists(entry))
  }

  @prefixes.map(sign => Entry { kind: :prefix, sign, destination: code })
    + @exceptions.map(sign => Entry { kind: :exception, sign, destination: code })
}

pub spec fn Destination.lists(self, entry: Entry) -> Bool {
  match entry.kind {
    :prefix => @prefixes.has(entry.sign)
    :exception => @exceptions.has(entry.sign)
  }
}
