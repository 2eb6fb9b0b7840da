// The public routes. They may show only what's in an edition, and not who published it.
import error
import json { Json }
import server/http { Anyone, Request, Response }
import server/page
import server/verbs { Verbs }
import ./combination { Axis, Combination }
import ./editions { Edition, Editions }
import ./nearest
import ./paging { Listing, Wanted }
import ./remarks { Reason }
import ./rows { Row, in_rows }
import ./state { database, State }
import ./table_page
import ./withdrawals { Notice }

pub fn add_routes(edit router: http.Router<Text>) {
  // These are for the largest editions, whose combinations hardly group at all.
  router.with(http.Options { memory: 512 << 20, cpu: 1s }, group => {
    group.read("GET /", show_page)
    group.read("GET /table", show_table)
    group.read("GET /editions", list_editions)
    group.read("GET /editions/:number", show_edition)
    group.read("GET /check", check_setup)
  })
}

fn latest_in(editions: Editions) -> Frozen<Edition> {
  editions.latest()
    else fail error.new(404, "no table has been published yet", code: "not_published")
}

data EditionView is Json {
  edition: Int,
  published_at: Moment,
  rows: List<Row>,
  withdrawals: List<Notice>,
}

fn view(number: Int, edition: Edition) -> EditionView {
  EditionView {
    edition: number,
    published_at: edition.published.at,
    rows: edition.rows,
    withdrawals: edition.notices,
  }
}

fn show_table(_: Anyone, request: Request) -> EditionView {
  database.read(request, state => view(state.editions.latest_number(), latest_in(state.editions)))
}

fn show_page(_: Anyone, request: Request) -> Response {
  html = database.read(
    request,
    state => table_page.render(state.editions.latest_number(), latest_in(state.editions)),
  )
  page.html(200, html)
}

fn show_edition(_: Anyone, request: Request, number: Int) -> EditionView {
  database.read(request, state => view(number, error.found(state.editions.by_number.get(number))))
}

data EditionSummary is Json { edition: Int, published_at: Moment, withdrawals: List<Notice> }

// This has the notices, for a customer who has missed some editions. The newest come first.
fn list_editions(_: Anyone, request: Request, wanted: Wanted) -> Listing<EditionSummary> {
  database.read(request, state => {
    newest_first = state.editions.by_number.all().reversed()
    paging.listing(newest_first.page(wanted.from, wanted.limit, (number, edition) => {
      EditionSummary {
        edition: number,
        published_at: edition.published.at,
        withdrawals: edition.notices,
      }
    }))
  })
}

data Withdrawn is Json { edition: Int, reason: Reason }
data Alternative is Json { setup: Combination, changes: List<Axis> }

data Verdict {
  edition: Int,
  supported: Bool,
  withdrawn: Withdrawn?,
  alternatives: List<Alternative>,
}

Verdict is Json { writes_null = true }

fn check_setup(_: Anyone, request: Request, typed: Combination) -> Verdict {
  database.read(request, state => verdict_on(state.editions, respelled(state, typed)))
}

// The catalog is private, so a reply mustn't echo this, and a name that isn't there is no error.
fn respelled(state: State, typed: Combination) -> Combination {
  Combination {
    host: state.spelling_of(:host, typed.host) else typed.host,
    guest: state.spelling_of(:guest, typed.guest) else typed.guest,
    product: state.spelling_of(:product, typed.product) else typed.product,
  }
}

fn verdict_on(editions: Editions, setup: Combination) -> Verdict {
  claim fails == (editions.latest() is none)
  claim if succeeds { result.supported == in_rows(editions.current_rows(), setup) }
  claim if succeeds {
    every other in result.alternatives { in_rows(editions.current_rows(), other.setup) }
  }

  latest = latest_in(editions)
  edition = editions.latest_number()
  if rows.lists(latest.rows, setup) {
    return Verdict { edition, supported: true, withdrawn: none, alternatives: [] }
  }

  alternatives = nearest.alternatives(latest.rows, setup).map(other => {
    Alternative {
      setup: other,
      changes: Axis.all.filter(axis => other.part(axis) != setup.part(axis)),
    }
  })

  Verdict { edition, supported: false, withdrawn: last_withdrawal(editions, setup), alternatives }
}

fn last_withdrawal(editions: Editions, setup: Combination) -> Withdrawn? {
  for entry in editions.by_number.all().reversed() {
    for notice in entry.value().notices {
      if rows.lists(notice.rows, setup) {
        return Withdrawn { edition: entry.key(), reason: notice.reason }
      }
    }
  }

  none
}
