// Compares the server with a plain model of bundles and shipments, which shares no code with it.
import json { Json }
import server/scenarios { TestClient, day }
import ./club
import ./paging { Page }

with scenarios

table Bureau | code: Str {
  darc       | "DARC"
  zrs        | "ZRS"
}

type Pick = Int where 0 <= it <= 7
type Cards = Int where 0 <= it <= 25
type Scale = light | usual | heavy

type Step =
  | pile(Bureau, Cards)
  | weigh(Bureau, Scale)
  | recount(Pick, Cards)
  | mail_one(Bureau, Pick, Bool)
  | mail_due(Bureau)
  | take_back(Pick)
  | next_day

type Steps = List<Step> where it.size <= 24

// The fields of a reply that are compared.
data ShownBundle is Json { number: Int, status: Text, cards: Int, grams: Int, shipment: Int? }
data Line is Json { number: Int, cards: Int, grams: Int = 0 }
data ShownShipment is Json { destination: Text, status: Text, bundles: List<Line> }
data Due is Json { destination: Text, bundles: List<Line> }

data ModelBundle {
  bureau: Bureau,
  scale: Scale,
  cards: Int = 0,
  is_closed: Bool = false,
  age: Int = 0,  // in days
  shipment: Int? = none,
}

// Mailing grams, and a card's milligrams.
table weights(scale: Scale) -> (Int, Int) {
  :light => (100, 9_500)
  :usual => (150, 7_300)
  :heavy => (300, 10_000)
}

fn ModelBundle.grams(self) -> Int { @cards * weights(@scale).1 / 1_000 }

fn ModelBundle.is_open(self) -> Bool { not @is_closed and @shipment is none }

fn ModelBundle.weigh(edit self, scale: Scale) {
  @scale = scale
  @is_closed = @grams() >= weights(scale).0
}

type Model {
  scales: List<Scale> = [:usual, :usual],
  bundles: List<ModelBundle> = [],
  shipments: List<ShownShipment> = [],
}

fn Model.add_card(edit self, bureau: Bureau) {
  scale = @scales[Int(bureau)]
  found = @bundles.find_where(bundle => bundle.bureau == bureau and bundle.is_open())
  if found is none { @bundles.push(ModelBundle { bureau, scale }) }
  edit bundle = @bundles[found else (@bundles.size - 1)]
  bundle.cards += 1
  bundle.weigh(scale)
}

fn Model.due(self, bureau: Bureau, days: Int) -> List<Line> {
  var lines = List<Line>()
  for at, bundle in @bundles {
    is_due = bundle.is_closed or (bundle.cards > 0 and bundle.age >= days)
    if bundle.bureau == bureau and bundle.shipment is none and is_due {
      lines.push(Line { number: at + 1, cards: bundle.cards })
    }
  }

  lines
}

// Each of these three returns the status that the server should give.
fn Model.mail(edit self, bureau: Bureau, lines: [Line]) -> Int {
  if lines.is_empty() or lines.any(line => line.cards == 0) { return 400 }
  for line in lines {
    bundle = @bundles.get(line.number - 1) else return 404
    if bundle.shipment is not none or bundle.bureau != bureau or bundle.cards != line.cards {
      return 409
    }
  }

  bundles = lines.map(line => Line { ..line, grams: @bundles[line.number - 1].grams() })
  @shipments.push(ShownShipment { destination: bureau.code, status: "mailed", bundles })
  for line in lines { @bundles[line.number - 1].shipment = @shipments.size }
  201
}

fn Model.take_back(edit self, number: Int) -> Int {
  if number > @shipments.size { return 404 }
  if @shipments[number - 1].status == "returned" { return 409 }
  @shipments[number - 1].status = "returned"
  for edit bundle in @bundles {
    if bundle.shipment != number { continue }
    bundle.shipment = none
    if not bundle.is_closed { bundle.weigh(@scales[Int(bundle.bureau)]) }
  }

  200
}

fn Model.recount(edit self, number: Int, cards: Int) -> Int {
  edit bundle = @bundles.get(number - 1) else return 404
  if bundle.shipment is not none { return 409 }
  bundle.cards = cards
  bundle.weigh(bundle.scale)
  if not bundle.is_closed { bundle.weigh(@scales[Int(bundle.bureau)]) }
  200
}

fn save_weights(manager: TestClient, bureau: Bureau, scale: Scale) {
  body = json.object()
    .put("name", bureau.code)
    .put("prefixes", [bureau.code])
    .put("expected_cards", 2 - Int(bureau))
    .put("mailing_grams", weights(scale).0)
    .put("card_milligrams", weights(scale).1)
  expect manager.put("/destinations/{bureau.code}", body.finish()).status() is 200 | 201
}

fn mail_in_both(manager: TestClient, edit model: Model, bureau: Bureau, lines: [Line]) {
  last_first = lines.reversed().map(line => (line.number, line.cards))
  expect club.mail_bundles(manager, bureau.code, last_first).status() == model.mail(bureau, lines)
}

fn take_step(manager: TestClient, edit model: Model, step: Step) {
  match step {
    :pile(bureau, cards) => {
      var counts: List<Int> = [0, 0, 0]
      counts[Int(bureau)] = cards
      _ = club.sort(manager, club.receive(manager, max(cards, 1)), counts)
      for _ in 0..cards { model.add_card(bureau) }
    }
    :weigh(bureau, scale) => {
      save_weights(manager, bureau, scale)
      model.scales[Int(bureau)] = scale
      for edit bundle in model.bundles {
        if bundle.bureau == bureau and bundle.is_open() { bundle.weigh(scale) }
      }
    }
    :recount(pick, cards) => {
      reply =
        manager.post("/bundles/{pick + 1}/recount", json.object().put("cards", cards).finish())
      expect reply.status() == model.recount(pick + 1, cards)
    }
    :mail_one(bureau, pick, is_stale) => {
      cards = (model.bundles.get(pick)?.cards else 1) + (if is_stale { 1 } else { 0 })
      mail_in_both(manager, edit model, bureau, [Line { number: pick + 1, cards }])
    }
    :mail_due(bureau) => mail_in_both(manager, edit model, bureau, model.due(bureau, 0))
    :take_back(pick) => {
      number = pick % (model.shipments.size + 1) + 1
      expect manager.post("/shipments/{number}/return", "").status() == model.take_back(number)
    }
    :next_day => {
      scenarios.move_clock(day)
      for edit bundle in model.bundles { bundle.age += 1 }
    }
  }
}

fn compare(member: TestClient, model: Model) {
  var shown = List<ShownBundle>()
  for at, bundle in model.bundles {
    status = if bundle.is_open() {
      "open"
    } else if bundle.shipment is none {
      "closed"
    } else {
      "mailed"
    }

    shown.push(ShownBundle {
      number: at + 1,
      status,
      cards: bundle.cards,
      grams: bundle.grams(),
      shipment: bundle.shipment,
    })
  }

  balance = member.get("/balance")
  for (status, figure) in [
    ("open", "in_open_bundles"),
    ("closed", "in_closed_bundles"),
    ("mailed", "mailed"),
  ] {
    expected = shown.filter(bundle => bundle.status == status).reversed()
    expect json.decode<Page<ShownBundle>>(
      member.get("/bundles?status={status}&limit=200").body
    ).items == expected
    expect balance.int_at(figure) == expected.sum(bundle => bundle.cards)
  }

  for status in ["mailed", "returned"] {
    expect json.decode<Page<ShownShipment>>(member.get("/shipments?status={status}").body).items
      == model.shipments.filter(shipment => shipment.status == status).reversed()
  }

  due = Bureau.all.map(bureau => Due { destination: bureau.code, bundles: model.due(bureau, 1) })
  expect json.decode<Page<Due>>(member.get("/due?days=1").body).items
    == due.filter(item => not item.bundles.is_empty())
}

test "bundles, shipments and what's due agree with a plain model" (steps: Steps) {
  set_time_limit(120s)
  club.with_server(() => {
    maja = club.log_in("maja")
    var model = Model {}
    for bureau in Bureau.all { save_weights(maja, bureau, :usual) }
    for bureau in Bureau.all { take_step(maja, edit model, :pile(bureau, 25)) }
    for step in steps {
      take_step(maja, edit model, step)
      compare(maja, model)
    }
  })
}
