// The routes by which the manager mails bundles, and the record of that.
import json { Json }
import server/http { Request, Response, SignedIn, Staff }
import server/verbs { Verbs }
import ../destination { Code }
import ../records { Note }
import ../shipment { Line, Shipment, ShipmentNumber, Status }
import ../shipping { Parcel }
import ../stamp { Stamp }
import ../state { database }

pub fn add_routes(edit router: http.Router<Text>) {
  router.read("GET /shipments/:number", show)
  router.write("POST /shipments", mail)
  router.write("POST /shipments/:number/return", take_back)
}

data ShipmentReply is Json {
  number: ShipmentNumber,
  destination: Text,
  status: Status,
  bundles: List<Line>,
  cards: Int,
  grams: Int,
  note: Note,
  by: Stamp,
  returned_by: Stamp?,
}

fn ShipmentReply.of(number: ShipmentNumber, shipment: Shipment) -> ShipmentReply {
  Shipment { destination, bundles, note, by, returned_by } = shipment
  (status, cards, grams) = (shipment.status(), shipment.cards(), shipment.grams())
  ShipmentReply { number, destination, status, bundles, cards, grams, note, by, returned_by }
}

fn show(_: SignedIn<Text>, number: ShipmentNumber) -> ShipmentReply {
  ShipmentReply.of(number, shipping.find(database.state(), number))
}

data NewShipment is Json { destination: Code, bundles: Parcel, note: Note = "" }

fn mail(caller: Staff<Text>, request: Request, body: NewShipment) -> Response {
  database.write(request, caller, (state, tx) => {
    number = shipping.mail(edit state, body.destination, body.bundles, body.note, Stamp.of(tx))
    http.json_of(201, ShipmentReply.of(number, shipping.find(state, number)))
  })
}

fn take_back(caller: Staff<Text>, request: Request, number: ShipmentNumber) -> Response {
  database.write(request, caller, (state, tx) => {
    shipping.take_back(edit state, number, Stamp.of(tx))
    http.json_of(200, ShipmentReply.of(number, shipping.find(state, number)))
  })
}
