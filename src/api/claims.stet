// The routes by which a volunteer takes a box and learns how to sort it.
import json { Json }
import server/http { Request, Response, SignedIn }
import server/verbs { Verbs }
import ../card_box { BoxNumber }
import ../planner { TableSize }
import ../queue
import ../scheme { Pile, Scheme }
import ../stamp { Stamp }
import ../state { database, manager_role }

pub fn add_routes(edit router: http.Router<Text>) {
  router.write("POST /boxes/:number/claim", claim_box)
  router.write("DELETE /boxes/:number/claim", release)
  router.read("GET /boxes/:number/scheme", show_scheme)
}

data PileReply is Json { pile: Int, is_finished: Bool, destinations: List<Text> }

fn PileReply.of(at: Size, pile: Pile) -> PileReply {
  match pile {
    :finished(only) => PileReply { pile: at + 1, is_finished: true, destinations: [only] }
    :mixed(destinations) => PileReply { pile: at + 1, is_finished: false, destinations }
  }
}

data SchemeReply is Json { piles: List<PileReply> }

fn SchemeReply.of(scheme: Scheme) -> SchemeReply {
  claim result.piles.size == scheme.piles.size

  SchemeReply { piles: List.filled_by(scheme.piles.size, at => PileReply.of(at, scheme.piles[at])) }
}

data Claim is Json { piles: TableSize }

fn claim_box(caller: SignedIn<Text>, request: Request, number: BoxNumber, body: Claim) -> Response {
  database.write(request, caller, (state, tx) => {
    queue.claim_box(edit state, number, body.piles, Stamp.of(tx))
    http.json_of(201, SchemeReply.of(queue.scheme_of(state, number)))
  })
}

fn release(caller: SignedIn<Text>, request: Request, number: BoxNumber) -> Response {
  database.write(request, caller, (state, tx) => {
    queue.release(edit state, number, Stamp.of(tx), is_manager: tx.role >= manager_role)
    http.empty(204)
  })
}

fn show_scheme(_: SignedIn<Text>, request: Request, number: BoxNumber) -> SchemeReply {
  database.read(request, state => SchemeReply.of(queue.scheme_of(state, number)))
}
