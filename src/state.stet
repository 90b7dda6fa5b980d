// The stored data, and the rules that every change to it has to follow. It all belongs to one club,
// whose members may see all of it.
import server/saved_state { Tx }
import server/store
import ./destination { Destination }

pub data DestinationIndexes { prefix: store.Index<Text>, exception: store.Index<Text> }

pub DestinationIndexes is store.Indexes<Text, Destination> {
  fn add_keys(edit self, _code: Text, destination: Destination) {
    for prefix in destination.prefixes { @prefix.add_unique(Text(prefix)) }
    for call in destination.exceptions { @exception.add_unique(Text(call)) }
  }
}

pub type State {
  pub destinations: store.Table<Text, Destination, store.InMemory, DestinationIndexes> =
    store.Table(),
}

pub State is store.Tables

pub const database = saved_state.Database<State>.new()

// Volunteers have role 0.
pub const manager_role = 1

// The world has about 200 card bureaus.
const max_destinations = 500

pub State is saved_state.Stored {
  keeps_members = true

  fn rules(_before: State, after: State, edit tx: Tx) {
    State { destinations } = after

    tx.guard_rule(
      "destinations are limited",
      destinations.size() <= max_destinations,
      message: "There can be at most 500 destinations.",
    )
  }
}
