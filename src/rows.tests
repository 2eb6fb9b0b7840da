import ./shorthand { rows_of }

fn regrouped(text: Str) -> List<Row> { condense(expand(rows_of(text))) }

expect regrouped("") == []
expect regrouped("b/y/12 a/xy/2 a/xy/1 b/x/21") == rows_of("ab/xy/12")

test "a gap isn't grouped over" {
  expect regrouped("a/x/1 a/y/1 b/x/1") == rows_of("a/xy/1 b/x/1")
  expect regrouped("b/y/1 a/x/1") == rows_of("a/x/1 b/y/1")
}

test "it merges first along whichever axis gives the fewest rows" {
  expect regrouped("a/x/1 b/y/1 c/xy/1") == rows_of("ac/x/1 bc/y/1")
  expect regrouped("a/x/1 b/y/1 ab/z/1") == rows_of("a/xz/1 b/yz/1")
  expect regrouped("a/x/1 a/y/2 a/xy/3") == rows_of("a/x/13 a/y/23")
}

test "names and rows are in version order" {
  rows = [
    Row { hosts: ["v10"], guests: ["x"], products: ["3.10", "3.9"] },
    Row { hosts: ["v9"], guests: ["y"], products: ["1"] },
  ]
  expect condense(expand(rows)) == [rows[1], Row { ..rows[0], products: ["3.9", "3.10"] }]
}

type Few = Int where 0 <= it < 4

test "each combination is in exactly one row, whatever order they came in" (
  picks: List<(Few, Few, Few)>,
) {
  given = picks.map(((h, g, p)) => Combination { host: "{h}", guest: "{g}", product: "{p}" })
  rows = condense(Set.of(given))
  expect rows.flat_map(row => row.combinations()).size == Set.of(given).size
  expect expand(rows) == Set.of(given)
  expect rows.all(row => not row.combinations().is_empty())
  expect condense(Set.of(given.reversed())) == rows
}
