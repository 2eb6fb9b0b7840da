// The public routes. They may show only what's in an edition, and not who published it.
import error
import json { Json }
import server/http { Anyone, Request, Response }
import server/page
import server/saved_state
import server/verbs { Verbs }
import ./checks { Verdict }
import ./combination { Axis, Combination, Selection }
import ./editions { Edition, Editions }
import ./find_page
import ./glossary { Alias, AliasNotice }
import ./names { Name }
import ./options { Options }
import ./paging { Listing, Wanted }
import ./remarks { Reason }
import ./rows { Row }
import ./setup_form { Fields }
import ./state { read_published }
import ./table_page
import ./withdrawals { Notice }

pub fn add_routes(edit router: http.Router<Text>) {
  // No reply here can depend on a result, a stand-in, an exclusion, the catalog or an unpublished
  // alias.
  claim never uses saved_state.Store except [read_published]

  // These are for the largest editions, whose combinations hardly group at all.
  router.with(http.Options { memory: 512 << 20, cpu: 1s }, group => {
    group.read("GET /", show_page)
    group.read("GET /table", show_table)
    group.read("GET /editions", list_editions)
    group.read("GET /editions/:number", show_edition)
    group.read("GET /check", check_setup)
    group.read("GET /options", list_options)
    group.read("GET /find", find_setup)
  })
}

fn not_published() -> error.Error {
  error.new(404, "no table has been published yet", code: "not_published")
}

fn latest_in(editions: Editions) -> Frozen<Edition> { editions.latest() else fail not_published() }

data EditionView is Json {
  edition: Int,
  published_at: Moment,
  rows: List<Row>,
  withdrawals: List<Notice>,
  aliases: List<Alias>,
  dropped_aliases: List<DroppedAlias>,
}

data DroppedAlias is Json { axis: Axis, alias: Name, version: Name, reason: Reason }

fn view(number: Int, edition: Edition) -> EditionView {
  EditionView {
    edition: number,
    published_at: edition.published.at,
    rows: edition.rows,
    withdrawals: edition.notices,
    aliases: edition.aliases,
    dropped_aliases: edition.alias_notice.map(notice => dropped_by(notice)) else [],
  }
}

fn dropped_by(notice: AliasNotice) -> List<DroppedAlias> {
  notice.dropped.map(entry => {
    Alias { axis, alias, version } = entry
    DroppedAlias { axis, alias, version, reason: notice.reason }
  })
}

fn show_table(_: Anyone, request: Request) -> EditionView {
  read_published(request, editions => view(editions.latest_number(), latest_in(editions)))
}

fn show_page(_: Anyone, request: Request) -> Response {
  html = read_published(request, editions => table_page.render(editions) else fail not_published())
  page.html(200, html)
}

fn show_edition(_: Anyone, request: Request, number: Int) -> EditionView {
  read_published(request, editions => view(number, error.found(editions.by_number.get(number))))
}

data EditionSummary is Json { edition: Int, published_at: Moment, withdrawals: List<Notice> }

// This has the notices, for a customer who has missed some editions. The newest come first.
fn list_editions(_: Anyone, request: Request, wanted: Wanted) -> Listing<EditionSummary> {
  read_published(request, editions => {
    newest_first = editions.by_number.all().reversed()
    paging.listing(newest_first.page(wanted.from, wanted.limit, (number, edition) => {
      EditionSummary {
        edition: number,
        published_at: edition.published.at,
        withdrawals: edition.notices,
      }
    }))
  })
}

fn check_setup(_: Anyone, request: Request, typed: Combination) -> Verdict {
  read_published(request, editions => checks.verdict_on(editions, typed) else fail not_published())
}

fn list_options(_: Anyone, request: Request, typed: Selection) -> Options {
  read_published(
    request,
    editions => options.options_for(editions, typed) else fail not_published(),
  )
}

fn find_setup(_: Anyone, request: Request, typed: Fields) -> Response {
  (status, html) =
    read_published(request, editions => find_page.render(editions, typed) else fail not_published())
  page.html(status, html)
}
