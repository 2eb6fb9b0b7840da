// Test results. One is never edited or deleted, but a tester can retract it.
import error
import json { Json }
import server/http { Created, Reply, Request, Response, SignedIn }
import server/verbs { Verbs }
import ./access
import ./batches
import ./catalog
import ./combination { Combination, Selection }
import ./names { Name }
import ./paging { Listing, Wanted }
import ./remarks { NewReason, Note, Stamp }
import ./state { database, Outcome, Retraction, TestResult }

pub fn add_routes(edit router: http.Router<Text>) {
  router.read("GET /results", list)
  router.write("POST /results/:id/retraction", retract)

  // A full batch has 1.3 MB of text, and a JSON escape may take six bytes for one.
  router.with(http.Options { max_body: 9_000_000 }, group => group.write("POST /results", record))
}

data ResultView {
  id: Text,
  host: Name,
  guest: Name,
  product: Name,
  outcome: Outcome,
  note: Note,
  recorded: Stamp,
  retraction: Retraction?,
}

ResultView is Json { writes_null = true }

fn view(id: Str, stored: TestResult) -> ResultView {
  TestResult { tested, outcome, note, recorded, retraction } = stored
  Combination { host, guest, product } = tested
  ResultView { id, host, guest, product, outcome, note, recorded, retraction }
}

// The newest come first.
fn list(
  caller: SignedIn<Text>,
  request: Request,
  filter: Selection,
  wanted: Wanted,
) -> Listing<ResultView> {
  database.read(request, state => {
    access.permit(state, caller.id, :see_evidence)
    selection = catalog.known_selection(state, filter)
    paging.listing(state.results.all().reversed().page(wanted.from, wanted.limit, (id, stored) => {
      if selection.matches(stored.tested) { view(id, stored) } else { none }
    }))
  })
}

data NewResult is Json { host: Name, guest: Name, product: Name, outcome: Outcome, note: Note = "" }
type Batch = List<NewResult> where 1 <= it.size <= 1_000, "must have 1 to 1,000 results"
data NewResults is Json { results: Batch }

fn record(caller: SignedIn<Text>, request: Request, batch: NewResults) -> Response {
  database.write(request, caller, (state, tx) => {
    access.permit(state, tx.user_id, :record_results)
    recorded = access.stamp(tx)
    var checked = List<TestResult>()
    for i, new in batch.results {
      tested = Combination {
        host: catalog.known(state, :host, new.host, "results[{i}].host"),
        guest: catalog.known(state, :guest, new.guest, "results[{i}].guest"),
        product: catalog.known(state, :product, new.product, "results[{i}].product"),
      }

      checked.push(TestResult { tested, outcome: new.outcome, note: new.note, recorded })
    }

    added = batches.add(edit state.results, checked, edit tx) catch e {
      fail error.conflict("{e.quota.message}")
    }

    Created(added).respond()
  })
}

data NewRetraction is Json { reason: NewReason }

fn retract(caller: SignedIn<Text>, request: Request, id: Str, new: NewRetraction) -> Response {
  database.write(request, caller, (state, tx) => {
    access.permit(state, tx.user_id, :record_results)
    var stored = error.found(state.results.get(id))
    if stored.retraction is not none {
      fail error.conflict("that result is already retracted", code: "already_retracted")
    }

    stored.retraction = Retraction { reason: new.reason, recorded: access.stamp(tx) }
    state.results.put(id, stored)
    http.json_of(200, view(id, stored))
  })
}
