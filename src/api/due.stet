// The route that shows what it's time to mail.
import json { Json }
import server/http { Request, SignedIn }
import server/verbs { Verbs }
import ../bundle { Bundle, BundleNumber }
import ../due { Days }
import ../state { database }
import ./paging { Page, Paging }

pub fn add_routes(edit router: http.Router<Text>) { router.read("GET /due", list) }

data DueBundle is Json { number: BundleNumber, cards: Int }
data DueReply is Json { destination: Text, bundles: List<DueBundle>, cards: Int, grams: Int }

fn DueReply.of(destination: Str, bundles: [(BundleNumber, Bundle)]) -> DueReply {
  DueReply {
    destination,
    bundles: bundles.map(((number, bundle)) => DueBundle { number, cards: bundle.cards }),
    cards: bundles.sum(((_, bundle)) => Int(bundle.cards)),
    grams: bundles.sum(((_, bundle)) => bundle.grams()),
  }
}

data Filter is http.Query { days: Days = 90 }

fn list(_: SignedIn<Text>, request: Request, filter: Filter, wanted: Paging) -> Page<DueReply> {
  now = Clock.now()
  database.read(request, state => {
    page = state.destinations.all().page<DueReply>(wanted.from, wanted.limit, (code, _) => {
      bundles = due.bundles(state, code, filter.days, now)
      if bundles.is_empty() { none } else { DueReply.of(code, bundles) }
    })

    paging.reply(page)
  })
}
