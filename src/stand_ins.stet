// Engineers' declarations that a pass with one version also counts for another.
import error
import json { Json }
import server/http { Created, Reply, Request, Response, SignedIn }
import server/verbs { Verbs }
import ./access
import ./catalog
import ./combination { Axis }
import ./names { Name }
import ./paging { Listing, Wanted }
import ./remarks { NewReason, Reason, Stamp }
import ./state { database, StandIn }

pub fn add_routes(edit router: http.Router<Text>) {
  router.read("GET /stand-ins", list)
  router.write("POST /stand-ins", declare)
  router.write("DELETE /stand-ins/:id", revoke)
}

data StandInView is Json {
  id: Text,
  axis: Axis,
  tested: Name,
  covers: Name,
  mutual: Bool,
  reason: Reason,
  recorded: Stamp,
}

fn view(id: Str, stored: StandIn) -> StandInView {
  StandIn { axis, tested, covers, mutual, reason, recorded } = stored
  StandInView { id, axis, tested, covers, mutual, reason, recorded }
}

fn list(caller: SignedIn<Text>, request: Request, wanted: Wanted) -> Listing<StandInView> {
  database.read(request, state => {
    access.permit(state, caller.id, :see_evidence)
    paging.listing(
      state.stand_ins.all()
        .reversed()
        .page(wanted.from, wanted.limit, (id, stored) => view(id, stored))
    )
  })
}

data NewStandIn is Json {
  axis: Axis,
  tested: Name,
  covers: Name,
  mutual: Bool = false,
  reason: NewReason,
}

fn declare(caller: SignedIn<Text>, request: Request, new: NewStandIn) -> Response {
  database.write(request, caller, (state, tx) => {
    access.permit(state, tx.user_id, :declare_stand_ins)
    tested = catalog.known(state, new.axis, new.tested, "tested")
    covers = catalog.known(state, new.axis, new.covers, "covers")
    if tested == covers {
      fail error.bad_request("a version can't stand in for itself", code: "same_version")
    }

    id = tx.new_id()
    stand_in = StandIn {
      axis: new.axis,
      tested,
      covers,
      mutual: new.mutual,
      reason: new.reason,
      recorded: access.stamp(tx),
    }

    if state.stand_ins.has_conflict(id, stand_in) {
      fail error.conflict(
        "another stand-in already says that, or half of it",
        code: "already_declared",
      )
    }

    state.stand_ins.insert(id, stand_in)
    Created(view(id, stand_in)).respond()
  })
}

fn revoke(caller: SignedIn<Text>, request: Request, id: Str) -> Response {
  database.write(request, caller, (state, tx) => {
    access.permit(state, tx.user_id, :declare_stand_ins)
    if not state.stand_ins.has(id) { fail error.not_found() }
    state.stand_ins.remove(id)
    http.empty(204)
  })
}
