// The routes by which a volunteer takes a box and learns how to sort it.
import json { Json }
import server/http { Request, Response, SignedIn }
import server/verbs { Verbs }
import ../call_sign { CallSign }
import ../card_box { BoxNumber, SchemeNumber }
import ../directory
import ../labels { Label }
import ../planner { TableSize }
import ../queue
import ../scheme { Scheme }
import ../stamp { Stamp }
import ../state { State, database, manager_role }

pub fn add_routes(edit router: http.Router<Text>) {
  router.write("POST /boxes/:number/claim", claim_box)
  router.write("DELETE /boxes/:number/claim", release)
  router.read("GET /boxes/:number/scheme", show_scheme)
  router.read("GET /boxes/:number/lookup", look_up)
}

data PileReply is Json {
  pile: Int,
  is_finished: Bool,
  destinations: List<Text>,
  prefixes: List<CallSign>,
  exceptions: List<CallSign>,
  takes_all_others: Bool,
}

spec fn PileReply.label(self) -> Label { Label { prefixes: @prefixes, exceptions: @exceptions } }

data SchemeReply is Json { scheme: SchemeNumber, piles: List<PileReply> }

fn SchemeReply.of_box(state: State, number: BoxNumber) -> SchemeReply {
  claim if succeeds { state.boxes.row(number)?.scheme_number == result.scheme }

  SchemeReply.of(queue.find(state, number).scheme_number, queue.scheme_of(state, number))
}

fn SchemeReply.of(number: SchemeNumber, scheme: Scheme) -> SchemeReply {
  claim result.piles.size == scheme.piles.size
  claim every at, sent in result.piles {
    sent.pile == at + 1
      and sent.takes_all_others == (at == scheme.piles.size - 1)
      and scheme.piles[at]
        == if sent.is_finished {
          :finished(sent.destinations[0])
        } else {
          :mixed(sent.destinations)
        }
  }

  // The labels that are sent lead each call sign to the scheme's pile, and to no other.
  claim if directory.is_unambiguous(scheme.entries) {
    every call: CallSign {
      every at: Int {
        labels.lead_to(result.piles.map(PileReply.label), call, at) == (at == scheme.pile_for(call))
      }
    }
  }

  pile_labels = labels.for_scheme(scheme)
  piles = List.filled_by(scheme.piles.size, at => PileReply {
    pile: at + 1,
    is_finished: scheme.piles[at] is :finished(_),
    destinations: scheme.piles[at].destinations(),
    prefixes: pile_labels[at].prefixes,
    exceptions: pile_labels[at].exceptions,
    takes_all_others: at == scheme.piles.size - 1,
  })

  SchemeReply { scheme: number, piles }
}

data Claim is Json { piles: TableSize }

fn claim_box(caller: SignedIn<Text>, request: Request, number: BoxNumber, body: Claim) -> Response {
  claim before queue.claim_box(_, box, table_size, _) { box == number and table_size == body.piles }

  database.write(request, caller, (state, tx) => {
    queue.claim_box(edit state, number, body.piles, Stamp.of(tx))
    http.json_of(201, SchemeReply.of_box(state, number))
  })
}

fn release(caller: SignedIn<Text>, request: Request, number: BoxNumber) -> Response {
  database.write(request, caller, (state, tx) => {
    queue.release(edit state, number, Stamp.of(tx), is_manager: tx.role >= manager_role)
    http.empty(204)
  })
}

fn show_scheme(_: SignedIn<Text>, request: Request, number: BoxNumber) -> SchemeReply {
  database.read(request, state => SchemeReply.of_box(state, number))
}

data Lookup is http.Query { call: CallSign }
data LookupReply is Json { pile: Int }

fn look_up(_: SignedIn<Text>, request: Request, number: BoxNumber, wanted: Lookup) -> LookupReply {
  database.read(request, state => {
    LookupReply { pile: queue.scheme_of(state, number).pile_for(wanted.call) + 1 }
  })
}
