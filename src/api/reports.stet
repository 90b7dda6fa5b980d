// The routes by which a volunteer reports their piles, and learns where to put them.
import error
import json { Json }
import server/http { Request, Response, SignedIn }
import server/verbs { Verbs }
import ../card_box { BoxNumber, CardCount, SchemeNumber }
import ../records { Move, Note }
import ../sorting
import ../stamp { Stamp }
import ../state { State, database }

pub fn add_routes(edit router: http.Router<Text>) {
  router.write("POST /boxes/:number/report", report)
  router.read("GET /boxes/:number/report", show)
}

data ReportReply is Json { moves: List<Move> }

fn ReportReply.of(state: State, number: BoxNumber) -> ReportReply {
  claim if succeeds { state.reports.row(number) == result.moves }

  ReportReply { moves: error.found(state.reports.get(number)) }
}

data Report is Json {
  scheme: SchemeNumber = 1,
  counts: List<CardCount>,
  confirm: Bool = false,
  note: Note = "",
}

fn report(caller: SignedIn<Text>, request: Request, number: BoxNumber, body: Report) -> Response {
  claim before sorting.report(_, box, scheme, counts, is_confirmed, _, _) {
    box == number
      and scheme == body.scheme
      and counts == body.counts
      and is_confirmed == body.confirm
  }

  database.write(request, caller, (state, tx) => {
    sorting.report(
      edit state,
      number,
      body.scheme,
      body.counts,
      body.confirm,
      body.note,
      Stamp.of(tx),
    )
    http.json_of(201, ReportReply.of(state, number))
  })
}

fn show(_: SignedIn<Text>, request: Request, number: BoxNumber) -> ReportReply {
  database.read(request, state => ReportReply.of(state, number))
}
