// The supported combinations that are nearest to a customer's setup.
part proofs/nearest

import ./combination { Axis, Combination }
import ./names { Name }
import ./rows { Row, in_row, in_rows }

const max_alternatives = 5

// How far one version is from the customer's. Each field matters more than all those after it.
data Gap {
  other_systems: Size = 0,  // such as KVM in place of ESXi
  changes: Size = 0,
  steps: Size = 0,  // along the table's versions of the same system
  downgrades: Size = 0,
  // This breaks ties. It's 0 for a part that's kept, and then lowest for the newest.
  rank: Size = 0,
}

Gap is Ordered

// The sum of a combination's gaps, and what breaks a tie: keeping the host, then keeping the guest,
// and only then having the newest host, guest and product.
data Distance {
  other_systems: Int,
  changes: Int,
  steps: Int,
  downgrades: Int,
  host_changes: Int,
  guest_changes: Int,
  ranks: (Int, Int, Int),
}

Distance is Ordered

fn total(host: Gap, guest: Gap, product: Gap) -> Distance {
  Distance {
    other_systems: host.other_systems + guest.other_systems + product.other_systems,
    changes: host.changes + guest.changes + product.changes,
    steps: host.steps + guest.steps + product.steps,
    downgrades: host.downgrades + guest.downgrades + product.downgrades,
    host_changes: host.changes,
    guest_changes: guest.changes,
    ranks: (host.rank, guest.rank, product.rank),
  }
}

// The gap from the customer's version to each of the table's on that axis.
fn gaps_on(table: [Row], axis: Axis, own: Name) -> Map<Name, Gap> {
  var listed = Set.of([own])
  rows.add_names(edit listed, table, axis)

  // Places go by keys, so that two spellings of a version have the same gap.
  ordered = names.in_order(listed.keys())
  own_system = names.system_of(own)
  versions = keys_of(ordered)
  siblings = keys_of(ordered.filter(name => names.system_of(name) == own_system))
  own_place = siblings.position(names.key_of(own)) else panic("a version is of its own system")

  var gaps = Map<Name, Gap>()
  for name in ordered {
    key = names.key_of(name)
    position = versions.position(key) else panic("every name's key is listed")
    changed = Gap { changes: 1, rank: versions.size - position }
    gaps[name] = match siblings.position(key) {
      none => Gap { ..changed, other_systems: 1 }
      some(place) if place > own_place => Gap { ..changed, steps: place - own_place }
      some(place) if place < own_place => Gap { ..changed, steps: own_place - place, downgrades: 1 }
      some(_) => Gap {}
    }
  }

  gaps
}

fn keys_of(versions: [Name]) -> Set<Text> { Set.of(versions.map(name => names.key_of(name))) }

data Gaps { hosts: Map<Name, Gap>, guests: Map<Name, Gap>, products: Map<Name, Gap> }

spec fn gap_in(gaps: Map<Name, Gap>, name: Name) -> Gap { gaps.get(name) else Gap {} }

spec fn distance(gaps: Gaps, c: Combination) -> Distance {
  total(gap_in(gaps.hosts, c.host), gap_in(gaps.guests, c.guest), gap_in(gaps.products, c.product))
}

// They're five different combinations of the table's, or all of them if it has fewer.
pub spec fn are_five_from(found: [Combination], table: [Row]) -> Bool {
  found.size <= 5
    and found.all_distinct(c => c)
    and (every c in found { in_rows(table, c) })
    and (found.size == 5 or every c: Combination {
      if in_rows(table, c) { found.has(c) }
    })
}

// The nearest come first. `setup` may have versions that the table doesn't.
pub fn alternatives(table: [Row], setup: Combination) -> List<Combination> {
  claim are_five_from(result, table)

  nearest_by(table, Gaps {
    hosts: gaps_on(table, :host, setup.host),
    guests: gaps_on(table, :guest, setup.guest),
    products: gaps_on(table, :product, setup.product),
  })
}

fn nearest_by(table: [Row], gaps: Gaps) -> List<Combination> {
  claim are_five_from(result, table)

  // They're in order, and none that's left out is nearer.
  claim every i in 1..result.size { distance(gaps, result[i - 1]) <= distance(gaps, result[i]) }
  claim every c: Combination {
    if in_rows(table, c) and not result.has(c) {
      every chosen in result { distance(gaps, chosen) <= distance(gaps, c) }
    }
  }

  var best = List<Entry>()
  for i, row in table {
    invariant is_shortlist(best, gaps)
    invariant every entry in best { in_rows(table, entry.1) }
    invariant every c: Combination {
      if in_rows(table[..i], c) { has_weighed(best, gaps, c) }
    }

    add_row(edit best, gaps, row)
  }

  best.map(entry => entry.1)
}

type Entry = (Distance, Combination)

fn add_row(edit best: List<Entry>, gaps: Gaps, row: Row) {
  proved require is_shortlist(best, gaps)
  claim is_shortlist(best, gaps)
  claim every entry in best { (old best).has(entry) or in_row(row, entry.1) }
  claim every c: Combination {
    if has_weighed(old best, gaps, c) or in_row(row, c) { has_weighed(best, gaps, c) }
  }

  // A distance is a sum, so a row's nearest combinations are made of its nearest versions.
  near = Row {
    hosts: closest(row.hosts, gaps.hosts),
    guests: closest(row.guests, gaps.guests),
    products: closest(row.products, gaps.products),
  }

  candidates = near.combinations()
  for c in candidates { weigh(edit best, gaps, c) }

  proof nearest_versions_suffice(best, gaps, row, near)
}

fn closest(versions: [Name], gaps: Map<Name, Gap>) -> List<Name> {
  claim are_closest(result, versions, gaps)

  ranked = versions.sorted_by(name => gaps[name])
  var near = List<Name>()
  for i, name in ranked {
    invariant near.size <= 5 and near.all_distinct(n => n)
    invariant every n: Name { near.has(n) == ranked[..i].has(n) }

    if near.size == max_alternatives { break }
    near.push_unique(name)
  }

  near
}

fn weigh(edit best: List<Entry>, gaps: Gaps, c: Combination) {
  proved require is_shortlist(best, gaps)
  claim is_shortlist(best, gaps)
  claim every entry in best { (old best).has(entry) or entry.1 == c }
  claim has_weighed(best, gaps, c)
  claim every other: Combination {
    if has_weighed(old best, gaps, other) { has_weighed(best, gaps, other) }
  }

  far = total(gaps.hosts[c.host], gaps.guests[c.guest], gaps.products[c.product])
  place = best.find_where(entry => far < entry.0) else best.size
  if place == max_alternatives or best.any(entry => entry.1 == c) { return }
  best.insert(place, (far, c))
  best.truncate(max_alternatives)
}
