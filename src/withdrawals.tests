import ./shorthand { rows_of }

fn notices_for(before: Str, after: Str, explanations: List<Explanation>) -> List<Notice> {
  Succession(rows_of(before), rows_of(after), explanations).notices
}

fn host_a() -> Explanation {
  Explanation { selection: Selection { host: "a" }, reason: "a is old" }
}

fn any_other() -> Explanation { Explanation { reason: "it crashes" } }

test "adding or regrouping needs no notice" {
  expect notices_for("", "a/x/1", []) == []
  expect notices_for("a/x/1 b/x/1", "abc/x/12", []) == []
}

test "a refusal says which withdrawals have no explanation" {
  expect notices_for("ab/x/12", "", []) fails Mismatch.unexplained(rows_of("ab/x/12"))
  expect notices_for("ab/x/12", "ab/x/2", [host_a()]) fails Mismatch.unexplained(rows_of("b/x/1"))
}

test "each withdrawal is named once, by the first explanation that matches" {
  expect notices_for("abc/x/12", "abc/x/2", [host_a(), any_other()]) == [
    Notice { reason: "a is old", rows: rows_of("a/x/1") },
    Notice { reason: "it crashes", rows: rows_of("bc/x/1") },
  ]
}

test "an explanation of nothing is refused" {
  expect notices_for("ab/x/1", "a/x/1", [host_a(), any_other()]) fails Mismatch.unused(0)
  expect notices_for("ab/x/1", "", [any_other(), host_a()]) fails Mismatch.unused(1)
}
