// The hosts, guests and product versions that staff may name. Without this list, a failure that
// was recorded under a misspelled name would outweigh nothing.
import json { Json }
import server/http { Request, Response, SignedIn }
import server/verbs { Verbs }
import ./access
import ./combination { Axis }
import ./names { Name, TidyName }
import ./state { database, State }

pub fn add_routes(edit router: http.Router<Text>) {
  router.read("GET /versions", list)
  router.write("POST /versions", add)
}

data Catalog is Json { hosts: List<Name>, guests: List<Name>, products: List<Name> }

fn list(caller: SignedIn<Text>, request: Request) -> Catalog {
  database.read(request, state => {
    access.permit(state, caller.id, :see_evidence)
    Catalog {
      hosts: all_on(state, :host),
      guests: all_on(state, :guest),
      products: all_on(state, :product),
    }
  })
}

fn all_on(state: State, axis: Axis) -> List<Name> {
  names.in_order(state.versions.all().under(axis.name).values())
}

data NewVersions is Json {
  hosts: List<TidyName> = [],
  guests: List<TidyName> = [],
  products: List<TidyName> = [],
}

fn add(caller: SignedIn<Text>, request: Request, new: NewVersions) -> Response {
  database.write(request, caller, (state, tx) => {
    access.permit(state, tx.user_id, :add_versions)
    add_on(edit state, :host, new.hosts)
    add_on(edit state, :guest, new.guests)
    add_on(edit state, :product, new.products)
    http.empty(204)
  })
}

// A version keeps its first spelling, since results and editions have copies of that.
fn add_on(edit state: State, axis: Axis, new: [TidyName]) {
  for name in new {
    key = (axis.name, names.key_of(name))
    if not state.versions.has(key) { state.versions.insert(key, name) }
  }
}
