// The piles on one volunteer's table, and which call signs go on each.
import server/store
import ./call_sign { CallSign }
import ./destination { Volume }
import ./directory { Entry }
import ./planner { Plan, TableSize }

// A finished pile joins its destination's bundle, and a mixed one is sorted again.
pub type Pile = finished(Text) | mixed(List<Text>)

pub fn Pile.has(self, destination: Text) -> Bool {
  match self {
    :finished(only) => only == destination
    :mixed(several) => several.has(destination)
  }
}

pub fn Pile.destinations(self) -> List<Text> {
  match self {
    :finished(only) => [only]
    :mixed(several) => several
  }
}

// It has its own copy of the directory, so that the manager's edits can't change the meaning of a
// pile that's half laid.
pub type Scheme { pub readonly entries: List<Entry>, pub readonly piles: List<Pile> }
  // The last pile also takes every card that wasn't expected, so it's never mailed.
  claim @piles.last() is some(:mixed(_))

pub Scheme is store.Row
pub Scheme is Equal

// `volumes` has the volume of each destination that may be in the box.
pub fn Scheme.new(
  take entries: List<Entry>,
  volumes: Map<Text, Volume>,
  table_size: TableSize,
) -> Scheme {
  claim result.entries == old entries
  claim result.piles.size <= table_size

  // Each of those destinations is in one pile, and no other destination is in any.
  claim every code: Text {
    volumes.has(code) == result.piles.any(pile => pile.has(code))
  }

  claim result.has_no_repeats()

  // If a destination has a pile of its own, so does every busier one.
  claim every quiet, quiet_volume in volumes {
    every busy, busy_volume in volumes {
      if busy_volume > quiet_volume and result.piles.has(:finished(quiet)) {
        result.piles.has(:finished(busy))
      }
    }
  }

  ranked = busiest_first(volumes)
  plan = planner.plan(ranked.map(code => Int(volumes[code])), table_size)
  piles = List.filled_by(plan.pile_count, at => lay_pile(plan, ranked, at))
  prove every at, code in ranked { piles[plan.places[at]].has(code) }
  prove every at in 0..plan.finished { piles[at] == :finished(ranked[at]) }
  Scheme { entries, piles }
}

// No destination is in two piles.
pub spec fn Scheme.has_no_repeats(self) -> Bool {
  every code: Text {
    every i in 0..@piles.size {
      every j in 0..i { not (@piles[i].has(code) and @piles[j].has(code)) }
    }
  }
}

// Ties stay in the order that they were given.
fn busiest_first(volumes: Map<Text, Volume>) -> List<Text> {
  claim every code: Text { result.has(code) == volumes.has(code) }
  claim every i in 0..result.size {
    every j in 0..i {
      result[j] != result[i] and volumes[result[j]] >= volumes[result[i]]
    }
  }

  volumes.keys().sorted_by(code => -volumes[code])
}

fn lay_pile(plan: Plan, ranked: [Text], pile: Size) -> Pile {
  require plan.places.size == ranked.size
  claim if pile < plan.finished { result == :finished(ranked[pile]) } else { result is :mixed(_) }
  claim if pile >= plan.finished {
    every code: Text {
      result.has(code)
        == any at in 0..ranked.size { ranked[at] == code and plan.places[at] == pile }
    }
  }

  if pile < plan.finished { return :finished(ranked[pile]) }

  var codes = List<Text>()
  for at, code in ranked {
    if plan.places[at] == pile { codes.push(code) }
  }

  :mixed(codes)
}

// Returns the position of the pile that a call sign belongs to.
pub fn Scheme.pile_for(self, call: CallSign) -> Size {
  claim result < @piles.size
  claim if directory.look_up(@entries, call) is some(entry)
      and @piles.any(pile => pile.has(entry.destination)) {
    @piles[result].has(entry.destination)
  } else {
    result == @piles.size - 1
  }

  // No card is mailed to the wrong destination.
  claim if @piles[result] is :finished(code) {
    directory.look_up(@entries, call)?.destination == code
  }

  entry = directory.look_up(@entries, call) else return @piles.size - 1
  @pile_of(entry.destination) else (@piles.size - 1)
}

pub fn Scheme.pile_of(self, destination: Text) -> Size? {
  @piles.find_where(pile => pile.has(destination))
}
