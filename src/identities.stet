// Compares many combinations whatever their spelling, without working out a name's key each time.
import ./combination { Combination, Identity, Selection }
import ./names { Name }

pub type Identities { keys: Map<Name, Text> }
  claim every name, key in @keys { names.has_key(name, key) }

// The expected names only make it faster. It gives the same answers for any others.
pub fn Identities.new(expected: [Name]) -> Identities {
  var keys = Map<Name, Text>()
  for name in expected { keys[name] = names.key_of(name) }
  Identities { keys }
}

pub fn Identities.of(self, c: Combination) -> Identity {
  claim c.has_identity(result)

  Identity { host: @key_of(c.host), guest: @key_of(c.guest), product: @key_of(c.product) }
}

pub fn Identities.of_all(self, combinations: Set<Combination>) -> Set<Identity> {
  claim every identity: Identity {
    result.has(identity) == any c in combinations { c.has_identity(identity) }
  }

  var found = Set<Identity>()
  for c in combinations { found.add(@of(c)) }
  found
}

fn Identities.key_of(self, name: Name) -> Text { @keys.get(name) else names.key_of(name) }

// A selection, with its names' keys.
pub type Reach { host: Text?, guest: Text?, product: Text? }

pub fn Reach.new(selection: Selection) -> Reach {
  claim every identity: Identity { result.has(identity) == selection.reaches(identity) }

  Reach {
    host: selection.host.map(name => names.key_of(name)),
    guest: selection.guest.map(name => names.key_of(name)),
    product: selection.product.map(name => names.key_of(name)),
  }
}

pub fn Reach.has(self, identity: Identity) -> Bool {
  (@host is none or @host == identity.host)
    and (@guest is none or @guest == identity.guest)
    and (@product is none or @product == identity.product)
}
