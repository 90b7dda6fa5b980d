// The routes that show whether the counts balance.
import server/http { Request, SignedIn }
import server/verbs { Verbs }
import ../ledger { Balance }
import ../records { Difference }
import ../state { database }
import ./paging { Page, Paging }

pub fn add_routes(edit router: http.Router<Text>) {
  router.read("GET /balance", show_balance)
  router.read("GET /differences", list_differences)
}

fn show_balance(_: SignedIn<Text>, request: Request) -> Balance {
  database.read(request, state => ledger.balance(state))
}

fn list_differences(_: SignedIn<Text>, request: Request, wanted: Paging) -> Page<Difference> {
  database.read(request, state => {
    newest_first = state.differences.all().reversed()
    paging.reply(newest_first.page(wanted.from, wanted.limit, (_, difference) => difference))
  })
}
