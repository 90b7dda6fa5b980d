// What the table of destinations says about call signs and weights.
part of state

// Every destination's prefixes and exceptions.
pub fn State.directory(self) -> List<Entry> {
  claim every entry: Entry { result.has(entry) == @lists(entry) }

  var entries = List<Entry>()
  rows = @destinations.all().to_list()
  for at, (code, destination) in rows {
    invariant every entry: Entry {
      entries.has(entry)
        == any i in 0..at { rows[i].0 == entry.destination and rows[i].1.lists(entry) }
    }

    entries.append(destination.entries(code))
  }

  entries
}

// Whether the manager has given that prefix or exception to that destination.
pub spec fn State.lists(self, entry: Entry) -> Bool {
  @destinations.row(entry.destination) is some(destination) and destination.lists(entry)
}

// The destinations that have a prefix or an exception.
pub fn State.owners(self, kind: Kind, sign: CallSign) -> List<Text> {
  claim every destination: Text {
    if @lists(Entry { kind, sign, destination }) { result.has(destination) }
  }

  match kind {
    :prefix => @destinations.all_with_key(it => it.prefix, Text(sign)).keys()
    :exception => @destinations.all_with_key(it => it.exception, Text(sign)).keys()
  }
}

pub fn State.weights_of(self, destination: Str) -> Weights? {
  @destinations.read(destination, row => row.weights)
}
