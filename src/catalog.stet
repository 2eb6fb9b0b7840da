// The hosts, guests and product versions that staff may name. Without this list, a failure that
// was recorded under a misspelled name would outweigh nothing.
import error
import json { Json }
import server/http { Request, Response, SignedIn }
import server/verbs { Verbs }
import ./access
import ./combination { Axis, Selection }
import ./names { Name, TidyName }
import ./spellings
import ./state { database, State, Versions }

pub fn add_routes(edit router: http.Router<Text>) {
  router.read("GET /versions", list)
  router.write("POST /versions", add)
}

// Returns the catalog's name for a version or its alias. `field` says where the request had it.
pub fn known(state: State, axis: Axis, name: Name, field: Str) -> Name {
  state.version_named(axis, name) else fail error.with_field(
    error.bad_request("that version isn't in the catalog", code: "unknown_version"),
    field,
  )
}

pub spec fn knows(state: State, given: Selection) -> Bool {
  (given.host is not some(host) or state.version_named(:host, host) is not none)
    and (given.guest is not some(guest) or state.version_named(:guest, guest) is not none)
    and (given.product is not some(product) or state.version_named(:product, product) is not none)
}

// `known` has the same parts as `given`, as the catalog spells them.
pub spec fn respells(state: State, given: Selection, known: Selection) -> Bool {
  known.host == given.host.map(name => state.version_named(:host, name) else name)
    and known.guest == given.guest.map(name => state.version_named(:guest, name) else name)
    and known.product == given.product.map(name => state.version_named(:product, name) else name)
}

pub fn known_selection(state: State, given: Selection) -> Selection {
  claim if succeeds { respells(state, given, result) }
  claim succeeds == knows(state, given)

  Selection {
    host: given.host.map(name => known(state, :host, name, "host")),
    guest: given.guest.map(name => known(state, :guest, name, "guest")),
    product: given.product.map(name => known(state, :product, name, "product")),
  }
}

data Catalog is Json { hosts: List<Name>, guests: List<Name>, products: List<Name> }

fn list(caller: SignedIn<Text>, request: Request) -> Catalog {
  database.read(request, state => {
    access.permit(state, caller.id, :see_evidence)
    Catalog {
      hosts: all_on(state, :host),
      guests: all_on(state, :guest),
      products: all_on(state, :product),
    }
  })
}

fn all_on(state: State, axis: Axis) -> List<Name> {
  names.in_order(state.versions.all().under(axis.name).values())
}

data NewVersions is Json {
  hosts: List<TidyName> = [],
  guests: List<TidyName> = [],
  products: List<TidyName> = [],
}

fn add(caller: SignedIn<Text>, request: Request, new: NewVersions) -> Response {
  database.write(request, caller, (state, tx) => {
    access.permit(state, tx.user_id, :add_versions)
    refuse_aliases(state, :host, new.hosts)
    refuse_aliases(state, :guest, new.guests)
    refuse_aliases(state, :product, new.products)
    add_on(edit state.versions, :host, new.hosts)
    add_on(edit state.versions, :guest, new.guests)
    add_on(edit state.versions, :product, new.products)
    http.empty(204)
  })
}

fn refuse_aliases(state: State, axis: Axis, new: [TidyName]) {
  if new.find_where(name => state.meaning_of_alias(axis, name) is not none) is some(position) {
    fail error.with_field(
      error.conflict("that name is already an alias", code: "name_taken"),
      "{axis.name}s[{position}]",
    )
  }
}

// A version keeps its first spelling, since results and editions have copies of that.
fn add_on(edit versions: Versions, axis: Axis, new: [TidyName]) {
  claim every key, name in (old versions).contents() { versions.row(key) == name }

  for name in new {
    if versions.count_by(it => it.version, (axis.name, names.key_of(name))) == 0 {
      versions.insert((axis.name, spellings.storage_key(name)), name)
    }
  }
}
