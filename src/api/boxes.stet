// The routes for the queue of boxes.
import json { Json }
import server/http { Request, Response, SignedIn, Staff }
import server/verbs { Verbs }
import ../card_box { BoxNumber, CardBox, Status }
import ../destination { Name }
import ../queue
import ../stamp { Stamp }
import ../state { database }
import ./paging { Page, Paging }

pub fn add_routes(edit router: http.Router<Text>) {
  router.read("GET /boxes", list)
  router.read("GET /boxes/:number", show)
  router.write("POST /boxes", receive)
  router.write("POST /boxes/:number/requeue", requeue)
  router.write("POST /boxes/:number/write-off", write_off)
  router.write("POST /boxes/:number/withdraw", withdraw)
}

data BoxReply is Json {
  number: BoxNumber,
  label: Text,
  cards: Int,
  from_box: BoxNumber?,
  destinations: List<Text>?,
  status: Status,
  changed: Stamp,
}

fn BoxReply.of(number: BoxNumber, box: CardBox) -> BoxReply {
  CardBox { label, cards, from_box, destinations, status, changed, scheme_number: _ } = box
  BoxReply { number, label, cards, from_box, destinations, status, changed }
}

data Filter is http.Query { status: Status = :waiting }

fn list(_: SignedIn<Text>, request: Request, filter: Filter, wanted: Paging) -> Page<BoxReply> {
  database.read(request, state => {
    boxes = state.boxes.all_with_key(it => it.status, filter.status.name)
    paging.reply(boxes.page(wanted.from, wanted.limit, (number, box) => BoxReply.of(number, box)))
  })
}

fn show(_: SignedIn<Text>, number: BoxNumber) -> BoxReply {
  BoxReply.of(number, queue.find(database.state(), number))
}

// It's half of a CardCount, so that a sack can turn out to hold more than was thought.
type SackSize = Int where 1 <= it <= 50_000

data Sack is Json { label: Name, cards: SackSize }

fn receive(caller: Staff<Text>, request: Request, sack: Sack) -> Response {
  database.write(request, caller, (state, tx) => {
    number = queue.receive(edit state, sack.label, sack.cards, Stamp.of(tx))
    http.json_of(201, BoxReply.of(number, queue.find(state, number)))
  })
}

fn requeue(caller: Staff<Text>, request: Request, number: BoxNumber) -> Response {
  database.write(request, caller, (state, tx) => {
    queue.requeue(edit state, number, Stamp.of(tx))
    http.json_of(200, BoxReply.of(number, queue.find(state, number)))
  })
}

fn write_off(caller: Staff<Text>, request: Request, number: BoxNumber) -> Response {
  database.write(request, caller, (state, tx) => {
    queue.write_off(edit state, number, Stamp.of(tx))
    http.json_of(200, BoxReply.of(number, queue.find(state, number)))
  })
}

fn withdraw(caller: Staff<Text>, request: Request, number: BoxNumber) -> Response {
  claim before queue.withdraw(_, box, _) { box == number }

  database.write(request, caller, (state, tx) => {
    queue.withdraw(edit state, number, Stamp.of(tx))
    http.json_of(200, BoxReply.of(number, queue.find(state, number)))
  })
}
