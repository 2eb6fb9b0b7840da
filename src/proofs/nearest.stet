// Why the search in nearest.stet misses nothing, though it skips most of each row.
part of nearest

spec fn is_shortlist(best: [Entry], gaps: Gaps) -> Bool {
  best.size <= 5
    and (every entry in best { entry.0 == distance(gaps, entry.1) })
    and every i in 0..best.size, j in i + 1..best.size {
      best[i].1 != best[j].1 and best[i].0 <= best[j].0
    }
}

// It's on the shortlist, or that's full of others that are at least as near.
spec fn has_weighed(best: [Entry], gaps: Gaps, c: Combination) -> Bool {
  (any entry in best { entry.1 == c }) or (best.size == 5 and best[4].0 <= distance(gaps, c))
}

spec fn are_closest(near: [Name], versions: [Name], gaps: Map<Name, Gap>) -> Bool {
  near.all_distinct(name => name)
    and (every name in near { versions.has(name) })
    and every name in versions {
      near.has(name)
        or (near.size == 5 and every other in near { gap_in(gaps, other) <= gap_in(gaps, name) })
    }
}

// A combination needn't be looked at if five others that are at least as near have been.
proof fn outranked_by_five(best: [Entry], gaps: Gaps, c: Combination, others: [Combination]) {
  require is_shortlist(best, gaps), others.size == 5, others.all_distinct(other => other)
  require every other in others {
    has_weighed(best, gaps, other) and distance(gaps, other) <= distance(gaps, c)
  }

  claim has_weighed(best, gaps, c)

  listed = best.map(entry => entry.1)
  if every other in others { listed.has(other) } { pigeonhole(others, other => other, listed) }
}

spec fn Gaps.on(self, axis: Axis) -> Map<Name, Gap> {
  match axis {
    :host => @hosts
    :guest => @guests
    :product => @products
  }
}

proof fn one_axis_suffices(
  best: [Entry],
  gaps: Gaps,
  c: Combination,
  axis: Axis,
  near: [Name],
  versions: [Name],
) {
  require is_shortlist(best, gaps),
    are_closest(near, versions, gaps.on(axis)),
    versions.has(c.part(axis))
  require every name in near { has_weighed(best, gaps, c.with_part(axis, name)) }
  claim has_weighed(best, gaps, c)

  // A distance is a sum, so swapping one part for a nearer version gives a nearer combination.
  if not near.has(c.part(axis)) {
    outranked_by_five(best, gaps, c, near.map(name => c.with_part(axis, name)))
  }
}

proof fn nearest_versions_suffice(best: [Entry], gaps: Gaps, row: Row, near: Row) {
  require is_shortlist(best, gaps)
  require are_closest(near.hosts, row.hosts, gaps.hosts)
  require are_closest(near.guests, row.guests, gaps.guests)
  require are_closest(near.products, row.products, gaps.products)
  require every c: Combination {
    if in_row(near, c) { has_weighed(best, gaps, c) }
  }

  claim every c: Combination {
    if in_row(row, c) { has_weighed(best, gaps, c) }
  }

  prove every c: Combination {
    if row.hosts.has(c.host) and near.guests.has(c.guest) and near.products.has(c.product) {
      has_weighed(best, gaps, c)
    }
  } by {
    one_axis_suffices(best, gaps, c, :host, near.hosts, row.hosts)
  }

  prove every c: Combination {
    if row.hosts.has(c.host) and row.guests.has(c.guest) and near.products.has(c.product) {
      has_weighed(best, gaps, c)
    }
  } by {
    one_axis_suffices(best, gaps, c, :guest, near.guests, row.guests)
  }

  prove every c: Combination {
    if in_row(row, c) { has_weighed(best, gaps, c) }
  } by {
    one_axis_suffices(best, gaps, c, :product, near.products, row.products)
  }
}
