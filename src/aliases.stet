// Engineers' declarations that a version is also known by another name.
import error
import json { Json }
import server/http { Created, Reply, Request, Response, SignedIn }
import server/verbs { Verbs }
import ./access
import ./catalog
import ./combination { Axis }
import ./glossary { Alias }
import ./names { Name, TidyName }
import ./paging { Listing, Wanted }
import ./remarks { Stamp }
import ./state { database, DeclaredAlias }

pub fn add_routes(edit router: http.Router<Text>) {
  router.read("GET /aliases", list)
  router.write("POST /aliases", declare)
  router.write("DELETE /aliases/:id", delete)
}

data AliasView is Json { id: Text, axis: Axis, alias: Name, version: Name, recorded: Stamp }

fn view(id: Str, stored: DeclaredAlias) -> AliasView {
  Alias { axis, alias, version } = stored.entry
  AliasView { id, axis, alias, version, recorded: stored.recorded }
}

fn list(caller: SignedIn<Text>, request: Request, wanted: Wanted) -> Listing<AliasView> {
  database.read(request, state => {
    access.permit(state, caller.id, :see_evidence)
    newest_first = state.aliases.all().reversed()
    paging.listing(newest_first.page(wanted.from, wanted.limit, (id, stored) => view(id, stored)))
  })
}

data NewAlias is Json { axis: Axis, alias: TidyName, version: Name }

fn declare(caller: SignedIn<Text>, request: Request, new: NewAlias) -> Response {
  database.write(request, caller, (state, tx) => {
    access.permit(state, tx.user_id, :declare_aliases)
    version = catalog.known(state, new.axis, new.version, "version")
    if state.version_named(new.axis, new.alias) is not none {
      fail error.with_field(
        error.conflict("that name is already a version or an alias", code: "name_taken"),
        "alias",
      )
    }

    id = tx.new_id()
    entry = Alias { axis: new.axis, alias: new.alias, version }
    declared = DeclaredAlias { entry, recorded: access.stamp(tx) }
    state.aliases.insert(id, declared)
    Created(view(id, declared)).respond()
  })
}

fn delete(caller: SignedIn<Text>, request: Request, id: Str) -> Response {
  database.write(request, caller, (state, tx) => {
    access.permit(state, tx.user_id, :declare_aliases)
    if not state.aliases.has(id) { fail error.not_found() }
    state.aliases.remove(id)
    http.empty(204)
  })
}
