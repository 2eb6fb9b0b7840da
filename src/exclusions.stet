// What a product manager keeps out of the table whatever the evidence, such as a version that isn't
// released yet, or one that's past its end of life.
import error
import json { Json }
import server/http { Created, Reply, Request, Response, SignedIn }
import server/verbs { Verbs }
import ./access
import ./catalog
import ./combination { Selection }
import ./paging { Listing, Wanted }
import ./remarks { NewReason, Reason, Stamp }
import ./state { database, Exclusion }

pub fn add_routes(edit router: http.Router<Text>) {
  router.read("GET /exclusions", list)
  router.write("POST /exclusions", add)
  router.write("DELETE /exclusions/:id", lift)
}

data ExclusionView is Json { id: Text, selection: Selection, reason: Reason, recorded: Stamp }

fn view(id: Str, stored: Exclusion) -> ExclusionView {
  ExclusionView {
    id,
    selection: stored.selection,
    reason: stored.reason,
    recorded: stored.recorded,
  }
}

fn list(caller: SignedIn<Text>, request: Request, wanted: Wanted) -> Listing<ExclusionView> {
  database.read(request, state => {
    access.permit(state, caller.id, :see_evidence)
    newest_first = state.exclusions.all().reversed()
    paging.listing(newest_first.page(wanted.from, wanted.limit, (id, stored) => view(id, stored)))
  })
}

data NewExclusion is Json { selection: Selection, reason: NewReason }

fn add(caller: SignedIn<Text>, request: Request, new: NewExclusion) -> Response {
  database.write(request, caller, (state, tx) => {
    access.permit(state, tx.user_id, :approve)
    selection = catalog.known_selection(state, new.selection)
    if selection == Selection {} {
      fail error.bad_request("name a host, a guest or a product", code: "empty_selection")
    }

    id = tx.new_id()
    exclusion = Exclusion { selection, reason: new.reason, recorded: access.stamp(tx) }
    state.exclusions.insert(id, exclusion)
    Created(view(id, exclusion)).respond()
  })
}

fn lift(caller: SignedIn<Text>, request: Request, id: Str) -> Response {
  database.write(request, caller, (state, tx) => {
    access.permit(state, tx.user_id, :approve)
    if not state.exclusions.has(id) { fail error.not_found() }
    state.exclusions.remove(id)
    http.empty(204)
  })
}
