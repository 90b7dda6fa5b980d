// The routes for outgoing bundles.
import json { Json }
import server/http { Request, Response, SignedIn, Staff }
import server/verbs { Verbs }
import ../bundle { Bundle, BundleNumber, Status }
import ../card_box { CardCount }
import ../destination { Code }
import ../outgoing
import ../records { Note }
import ../shipment { ShipmentNumber }
import ../stamp { Stamp }
import ../state { database }
import ./paging { Page, Paging }

pub fn add_routes(edit router: http.Router<Text>) {
  router.read("GET /bundles", list)
  router.read("GET /bundles/:number", show)
  router.write("POST /bundles/:number/recount", recount)
}

data BundleReply is Json {
  number: BundleNumber,
  destination: Text,
  status: Status,
  cards: Int,
  grams: Int,
  mailing_grams: Int,
  started: Moment?,
  shipment: ShipmentNumber?,
}

fn BundleReply.of(number: BundleNumber, bundle: Bundle) -> BundleReply {
  BundleReply {
    number,
    destination: bundle.destination,
    status: bundle.status(),
    cards: bundle.cards,
    grams: bundle.grams(),
    mailing_grams: bundle.weights.mailing_grams,
    started: bundle.started,
    shipment: bundle.shipment,
  }
}

data Filter is http.Query { status: Status = :open, destination: Code? }

fn list(_: SignedIn<Text>, request: Request, filter: Filter, wanted: Paging) -> Page<BundleReply> {
  database.read(request, state => {
    bundles = match filter.destination {
      some(code) => state.bundles.all_with_key(it => it.destination, (code, filter.status.name))
      none => state.bundles.all_with_key(it => it.status, filter.status.name)
    }

    paging.reply(
      bundles.reversed()
        .page(wanted.from, wanted.limit, (number, bundle) => BundleReply.of(number, bundle))
    )
  })
}

fn show(_: SignedIn<Text>, number: BundleNumber) -> BundleReply {
  BundleReply.of(number, outgoing.find(database.state(), number))
}

data Recount { cards: CardCount, expected: CardCount?, note: Note = "" }
Recount is Json { null_is_none = false }

fn recount(caller: Staff<Text>, request: Request, number: BundleNumber, body: Recount) -> Response {
  database.write(request, caller, (state, tx) => {
    outgoing.recount(edit state, number, body.expected, body.cards, body.note, Stamp.of(tx))
    http.json_of(200, BundleReply.of(number, outgoing.find(state, number)))
  })
}
