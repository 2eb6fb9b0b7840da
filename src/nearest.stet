// The supported combinations that are nearest to a customer's setup.
import ./combination { Axis, Combination }
import ./names { Name }
import ./rows { Row, in_rows }

pub const max_alternatives = 5

// How far one version is from another, or the sum of that for a combination's parts. Each field
// matters more than all those after it.
data Distance {
  other_systems: Int = 0,  // such as KVM in place of ESXi
  changes: Int = 0,
  steps: Int = 0,  // along the table's versions of the same system
  downgrades: Int = 0,
  // The rest break ties. They're 0 for a part that's kept, and otherwise lowest for the newest. So
  // a customer would rather keep their host than their guest, and their guest than their product.
  host_rank: Int = 0,
  guest_rank: Int = 0,
  product_rank: Int = 0,
}

Distance is Ordered

fn Distance.plus(self, other: Distance) -> Distance {
  Distance {
    other_systems: @other_systems + other.other_systems,
    changes: @changes + other.changes,
    steps: @steps + other.steps,
    downgrades: @downgrades + other.downgrades,
    host_rank: @host_rank + other.host_rank,
    guest_rank: @guest_rank + other.guest_rank,
    product_rank: @product_rank + other.product_rank,
  }
}

// The distance from the customer's version to each of the table's on that axis.
fn distances_on(table: [Row], axis: Axis, own: Name) -> Map<Name, Distance> {
  var listed = Set.of([own])
  rows.add_names(edit listed, table, axis)

  ordered = names.in_order(listed.keys())
  own_system = names.system_of(own)
  siblings = Set.of(ordered.filter(name => names.system_of(name) == own_system))
  own_place = siblings.position(own) else panic("a version is of its own system")

  var distances = Map<Name, Distance>()
  for i, name in ordered {
    rank = ordered.size - i
    changed = match axis {
      :host => Distance { changes: 1, host_rank: rank }
      :guest => Distance { changes: 1, guest_rank: rank }
      :product => Distance { changes: 1, product_rank: rank }
    }

    distances[name] = match siblings.position(name) {
      none => Distance { ..changed, other_systems: 1 }
      some(place) if place > own_place => Distance { ..changed, steps: place - own_place }
      some(place) if place < own_place => Distance {
        ..changed,
        steps: own_place - place,
        downgrades: 1,
      }
      some(_) => Distance {}
    }
  }

  distances
}

fn closest(versions: [Name], distances: Map<Name, Distance>) -> List<Name> {
  claim every name in result { versions.has(name) }

  versions.sorted_by(name => distances[name]).first_items(max_alternatives)
}

// The nearest come first. `setup` may have versions that the table doesn't.
pub fn alternatives(table: [Row], setup: Combination) -> List<Combination> {
  claim every c in result { in_rows(table, c) }

  hosts = distances_on(table, :host, setup.host)
  guests = distances_on(table, :guest, setup.guest)
  products = distances_on(table, :product, setup.product)

  var best = List<(Distance, Combination)>()
  for row in table {
    invariant every entry in best { in_rows(table, entry.1) }

    // A distance is a sum, so a row's nearest combinations are made of its nearest versions.
    near = Row {
      hosts: closest(row.hosts, hosts),
      guests: closest(row.guests, guests),
      products: closest(row.products, products),
    }

    best.append(
      near.combinations()
        .map(c => (hosts[c.host].plus(guests[c.guest]).plus(products[c.product]), c))
    )
    best.sort_by(entry => entry.0)
    best.truncate(max_alternatives)
  }

  best.map(entry => entry.1)
}
