// A combination is written as three letters, as in "ax1".
fn named(letters: Str) -> Combination {
  Combination { host: letters[0..1], guest: letters[1..2], product: letters[2..3] }
}

fn all_named(words: Str) -> Set<Combination> { Set.of(words.words().map(word => named(word))) }

fn from(passed: Str, failed: Str, declared: List<(Axis, Name, Name)>) -> Set<Combination> {
  var links = Links()
  for (axis, tested, covers) in declared { links.get_or_insert((axis, tested), []).push(covers) }
  failures = SetupSet(all_named(failed), spellings.KeyCache([]))
  supported(Evidence { passed: all_named(passed), failed: failures, links }, 4)
}

const a_for_b: (Axis, Name, Name) = (:host, "a", "b")
const b_for_c: (Axis, Name, Name) = (:host, "b", "c")
const x_for_y: (Axis, Name, Name) = (:guest, "x", "y")

test "a pass is lent one way, and only on the link's axis" {
  expect from("ax1", "", [a_for_b]) == all_named("ax1 bx1")
  expect from("bx1", "", [a_for_b]) == all_named("bx1")
  expect from("xaa", "", [a_for_b]) == all_named("xaa")
  expect from("", "", [a_for_b]) == all_named("")
}

test "stand-ins neither chain nor combine" {
  expect from("ax1", "", [a_for_b, b_for_c]) == all_named("ax1 bx1")
  expect from("ax1", "", [a_for_b, x_for_y]) == all_named("ax1 bx1 ay1")
}

test "a failure outweighs any pass, lends nothing and isn't lent" {
  expect from("ax1", "bx1", [a_for_b]) == all_named("ax1")
  expect from("ax1", "ax1", [a_for_b]) == all_named("")
  expect from("bx1", "ax1", [a_for_b]) == all_named("bx1")
  expect from("ay1 bx1", "ay1", [a_for_b, x_for_y]) == all_named("bx1 by1")
}

test "borrowed passes count toward the limit" {
  expect from("ax1 ax2", "", [a_for_b]).size == 4
  expect from("ax1 ax2 cx1", "", [a_for_b]) fails TooMany {}
}
