// The table's rows, and how combinations are grouped into them. This is rule 3 of NOTES.md.
import json { Json }
import ./combination { Axis, Combination }
import ./names { Name }

// A row stands for each of its hosts, with each of its guests, with each of its product versions.
pub data Row { hosts: List<Name>, guests: List<Name>, products: List<Name> }
pub Row is Json

pub spec fn in_row(row: Row, c: Combination) -> Bool {
  row.hosts.has(c.host) and row.guests.has(c.guest) and row.products.has(c.product)
}

// What a customer who reads the rows is told.
pub spec fn in_rows(rows: [Row], c: Combination) -> Bool {
  any row in rows { in_row(row, c) }
}

pub spec fn say_the_same(a: [Row], b: [Row]) -> Bool {
  every c: Combination { in_rows(a, c) == in_rows(b, c) }
}

pub fn lists(rows: [Row], c: Combination) -> Bool {
  claim result == in_rows(rows, c)

  rows.any(row => row.hosts.has(c.host) and row.guests.has(c.guest) and row.products.has(c.product))
}

pub fn expand(rows: [Row]) -> Set<Combination> {
  claim every c: Combination { result.has(c) == in_rows(rows, c) }

  var found = Set<Combination>()
  for row in rows { found.extend(row.combinations()) }

  found
}

pub fn Row.combinations(self) -> List<Combination> {
  claim every c: Combination { result.has(c) == in_row(self, c) }

  @hosts.flat_map(host => @guests.flat_map(guest => @products.map(product => Combination {
    host,
    guest,
    product,
  })))
}

// Groups the combinations into few rows. Finding the very fewest is NP-hard, so this merges along
// the three axes in each of their six orders, and keeps the shortest. The same combinations always
// give the same rows.
pub fn condense(combinations: Set<Combination>) -> List<Row> {
  claim every c: Combination { in_rows(result, c) == combinations.has(c) }

  singles = combinations.map(c => Row { hosts: [c.host], guests: [c.guest], products: [c.product] })
  var best = merged_from(singles, :product, :guest, :host)
  best = shorter(best, merged_from(singles, :guest, :product, :host))
  best = shorter(best, merged_from(singles, :host, :product, :guest))
  in_reading_order(best)
}

fn merged_from(rows: [Row], first: Axis, second: Axis, third: Axis) -> List<Row> {
  claim every c: Combination { in_rows(result, c) == in_rows(rows, c) }

  begun = merged(rows, first)
  shorter(merged(merged(begun, second), third), merged(merged(begun, third), second))
}

fn shorter(take a: List<Row>, take b: List<Row>) -> List<Row> {
  if b.size < a.size { b } else { a }
}

pub fn Row.names_on(self, axis: Axis) -> [Name] {
  match axis {
    :host => @hosts
    :guest => @guests
    :product => @products
  }
}

pub spec fn has_name(rows: [Row], axis: Axis, name: Name) -> Bool {
  any row in rows { row.names_on(axis).has(name) }
}

pub fn add_names(edit found: Set<Name>, rows: [Row], axis: Axis) {
  claim every name: Name {
    found.has(name) == ((old found).has(name) or has_name(rows, axis, name))
  }

  for row in rows { found.extend(row.names_on(axis)) }
}

fn Row.with_names(self, axis: Axis, take names: List<Name>) -> Row {
  match axis {
    :host => Row { hosts: names, guests: @guests, products: @products }
    :guest => Row { hosts: @hosts, guests: names, products: @products }
    :product => Row { hosts: @hosts, guests: @guests, products: names }
  }
}

// Joins the rows that are the same on the other two axes, which can't add a combination.
fn merged(rows: [Row], axis: Axis) -> List<Row> {
  claim every c: Combination { in_rows(result, c) == in_rows(rows, c) }

  var groups = Map<Row, List<Name>>()
  for i, row in rows {
    invariant every c: Combination {
      in_rows(rows[..i], c) == any rest, names in groups { in_row(rest.with_names(axis, names), c) }
    }

    groups.get_or_insert(row.with_names(axis, []), []).extend(row.names_on(axis))
  }

  // They're sorted so that the next merge sees equal lists as equal.
  groups.map((rest, names) => rest.with_names(axis, names.sorted()))
}

fn in_reading_order(rows: [Row]) -> List<Row> {
  claim every c: Combination { in_rows(result, c) == in_rows(rows, c) }

  tidy = rows.map(row => Row {
    hosts: names.in_order(row.hosts),
    guests: names.in_order(row.guests),
    products: names.in_order(row.products),
  })

  // The names themselves break a tie between two spellings of a version.
  tidy.sorted_by(row => {
    first = Axis.all.flat_map(axis => row.names_on(axis).first_items(1))
    (first.map(name => names.order_of(name)), first)
  })
}
