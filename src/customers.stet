// The public routes. They may show only what's in an edition, and not who published it.
import error
import json { Json }
import server/http { Anyone, Request }
import server/verbs { Verbs }
import ./editions { Edition, Editions }
import ./paging { Listing, Wanted }
import ./rows { Row }
import ./state { database }
import ./withdrawals { Notice }

pub fn add_routes(edit router: http.Router<Text>) {
  router.read("GET /table", show_table)
  router.read("GET /editions", list_editions)
  router.read("GET /editions/:number", show_edition)
}

fn latest_in(editions: Editions) -> Frozen<Edition> {
  editions.latest()
    else fail error.new(404, "no table has been published yet", code: "not_published")
}

data EditionView is Json {
  edition: Int,
  published_at: Moment,
  rows: List<Row>,
  withdrawals: List<Notice>,
}

fn view(number: Int, edition: Edition) -> EditionView {
  EditionView {
    edition: number,
    published_at: edition.published.at,
    rows: edition.rows,
    withdrawals: edition.notices,
  }
}

fn show_table(_: Anyone, request: Request) -> EditionView {
  database.read(request, state => view(state.editions.latest_number(), latest_in(state.editions)))
}

fn show_edition(_: Anyone, request: Request, number: Int) -> EditionView {
  database.read(request, state => view(number, error.found(state.editions.by_number.get(number))))
}

data EditionSummary is Json { edition: Int, published_at: Moment, withdrawals: List<Notice> }

// This has the notices, for a customer who has missed some editions. The newest come first.
fn list_editions(_: Anyone, request: Request, wanted: Wanted) -> Listing<EditionSummary> {
  database.read(request, state => {
    newest_first = state.editions.by_number.all().reversed()
    paging.listing(newest_first.page(wanted.from, wanted.limit, (number, edition) => {
      EditionSummary {
        edition: number,
        published_at: edition.published.at,
        withdrawals: edition.notices,
      }
    }))
  })
}
