fn names_in(text: Str) -> List<Name> { text.words().map(word => Name(word)) }

// Puts " | " between the cell's lines. `others` were published too, but aren't in the cell.
fn split(cell: Str, others: Str = "") -> Text {
  versions = names_in(cell)
  successors = Successors(names_in(others) + versions)
  successors.lines_of(versions).map(line => line.join(" ")).join(" | ")
}

test "a run has three or more names, and is as long as it can be" {
  expect split("") == ""
  expect split("8.9 8.10") == "8.9 | 8.10"
  expect split("8.8 8.9 8.10") == "8.8 8.9 8.10"
  expect split("a1 a2 a3 a4 b5 b6 b7 c d1") == "a1 a2 a3 a4 | b5 b6 b7 | c | d1"
}

test "a run never skips a number, even one that no edition has" {
  expect split("8.6 8.7 8.9 8.10", each("", "8.8")) == "8.6 | 8.7 | 8.9 | 8.10"
  expect split("8.7 8.8 8.9 9.0 9.1 9.2") == "8.7 8.8 8.9 | 9.0 9.1 9.2"
  expect split("2016 2019 2022") == "2016 | 2019 | 2022"
}

test "a run ends at any published version that comes between" {
  expect split("3.1 3.2 3.3 3.4 3.5", each("3.2.1", "3.2-beta")) == "3.1 | 3.2 | 3.3 3.4 3.5"
  expect split("3.1 3.2 3.2.1 3.3") == "3.1 | 3.2 | 3.2.1 | 3.3"
  expect split("3.1 3.2 3.3", "3.0.1 3.3.1") == "3.1 3.2 3.3"
}

test "neither of an earlier release's two spellings is hidden in a range" {
  expect split("a1 a2 a3 A3 a4") == "a1 a2 a3 | A3 | a4"
}

type Place = in_cell | elsewhere | unpublished
type Minor = Int where 0 <= it < 12

// The versions are 8.0 to 8.11, which are in the cell unless they're moved, and 8.0.1 to 8.11.1,
// which are unpublished unless they're moved.
test "the lines agree with a plain model" (moves: [(Minor, Bool, Place); 5]) {
  var releases = [Place.in_cell; 12], patches = [Place.unpublished; 12]
  for (minor, is_patch, place) in moves {
    if is_patch { patches[minor] = place } else { releases[minor] = place }
  }

  // `marked` is the cell, with a "/" wherever a run can't go on.
  var marked = "", others = ""
  for minor in 0..12 {
    marked.add(if releases[minor] is :in_cell { " 8.{minor} " } else { "/" })
    if releases[minor] is :elsewhere { others.add(" 8.{minor}") }
    match patches[minor] {
      :in_cell => marked.add("/ 8.{minor}.1 /")
      :elsewhere => {
        marked.add("/")
        others.add(" 8.{minor}.1")
      }
      :unpublished => {}
    }
  }

  groups = marked.split('/').map(part => names_in(part)).filter(group => not group.is_empty())
  expected = groups.map(group => group.join(if group.size < 3 { " | " } else { " " }))
  expect split(marked.replace("/", ""), others) == expected.join(" | ")
}
