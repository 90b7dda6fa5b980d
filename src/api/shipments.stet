// The routes by which the manager mails bundles, and the record of that.
import json { Json }
import server/http { Request, Response, SignedIn, Staff }
import server/verbs { Verbs }
import ../destination { Code }
import ../records { Note }
import ../shipment { Line, Shipment, ShipmentNumber, Status }
import ../shipping { Parcel }
import ../stamp { Stamp }
import ../state { database }
import ./paging { Page, Paging }

pub fn add_routes(edit router: http.Router<Text>) {
  router.read("GET /shipments", list)
  router.read("GET /shipments/:number", show)
  router.write("POST /shipments", mail)
  router.write("POST /shipments/:number/return", take_back)
}

data ShipmentReply is Json {
  number: ShipmentNumber,
  destination: Text,
  status: Status,
  bundles: List<Line>,
  cards: Int,
  grams: Int,
  note: Note,
  by: Stamp,
  returned_by: Stamp?,
}

fn ShipmentReply.of(number: ShipmentNumber, shipment: Shipment) -> ShipmentReply {
  Shipment { destination, bundles, note, by, returned_by } = shipment
  (status, cards, grams) = (shipment.status(), shipment.cards(), shipment.grams())
  ShipmentReply { number, destination, status, bundles, cards, grams, note, by, returned_by }
}

data Filter is http.Query { status: Status = :mailed, destination: Code? }

fn list(
  _: SignedIn<Text>,
  request: Request,
  filter: Filter,
  wanted: Paging,
) -> Page<ShipmentReply> {
  database.read(request, state => {
    shipments = match filter.destination {
      some(code) => state.shipments.all_with_key(it => it.destination, (code, filter.status.name))
      none => state.shipments.all_with_key(it => it.status, filter.status.name)
    }

    paging.reply(shipments.reversed().page(wanted.from, wanted.limit, ShipmentReply.of))
  })
}

fn show(_: SignedIn<Text>, number: ShipmentNumber) -> ShipmentReply {
  ShipmentReply.of(number, shipping.find(database.state(), number))
}

data NewShipment is Json { destination: Code, bundles: Parcel, note: Note = "" }

fn mail(caller: Staff<Text>, request: Request, body: NewShipment) -> Response {
  claim before shipping.mail(_, destination, parcel, _, _) {
    destination == body.destination and parcel == body.bundles
  }

  database.write(request, caller, (state, tx) => {
    number = shipping.mail(edit state, body.destination, body.bundles, body.note, Stamp.of(tx))
    http.json_of(201, ShipmentReply.of(number, shipping.find(state, number)))
  })
}

fn take_back(caller: Staff<Text>, request: Request, number: ShipmentNumber) -> Response {
  database.write(request, caller, (state, tx) => {
    shipping.take_back(edit state, number, Stamp.of(tx))
    http.json_of(200, ShipmentReply.of(number, shipping.find(state, number)))
  })
}
