// Which destination a call sign belongs to.
import ./call_sign { CallSign }

// A prefix covers every call sign that starts with it, and an exception covers just itself.
pub type Kind = prefix | exception

pub data Entry { kind: Kind, sign: CallSign, destination: Text }

pub fn Entry.covers(self, call: CallSign) -> Bool {
  claim result
    == if @kind is :exception {
      call == @sign
    } else {
      Text(call).bytes.first_items(Text(@sign).size) == Text(@sign).bytes
    }

  match @kind {
    :prefix => call.starts_with(@sign)
    :exception => call == @sign
  }
}

// No prefix or exception is given to two destinations.
pub spec fn is_unambiguous(entries: [Entry]) -> Bool {
  every one in entries {
    every other in entries {
      if one.kind == other.kind and one.sign == other.sign { one.destination == other.destination }
    }
  }
}

// Returns the entry that decides where a call sign goes.
pub fn look_up(entries: [Entry], call: CallSign) -> Entry? {
  claim (result is none) == every entry in entries { not entry.covers(call) }
  claim if result is some(winner) { entries.has(winner) and winner.covers(call) }

  // A prefix wins only if no exception covers the call sign, and no longer prefix does.
  claim if result is some(winner) and winner.kind is :prefix {
    every entry in entries {
      if entry.covers(call) {
        entry.kind is :prefix and Text(entry.sign).size <= Text(winner.sign).size
      }
    }
  }

  entries
    .filter(entry => entry.covers(call))
    .max_by(entry => (entry.kind is :exception, entry.sign.size()))
}
