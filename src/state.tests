// These tests break each rule in `State.rules` on purpose. The routes never do, so nothing else
// would notice if a rule were weakened or removed.
import ./glossary { AliasSuccession, AliasUpdate }
import ./withdrawals { Succession }

fn is_allowed(before: State, user_id: Str, make_edit: fn(edit State)) -> Bool {
  rank = if user_id == "admin" { admin_rank } else { 0 }
  var after = copy before, tx = saved_state.fake_tx(user_id, Moment.epoch(), rank)
  make_edit(edit after)
  saved_state.run_rules(before, after, edit tx)
  tx.broken_rule is none
}

// Each person's id is the name of their one role. The catalog has the versions that tests name.
fn staffed() -> State {
  var state = State {}
  for role in Role.all { state.roles.put(role.name, [role]) }
  for host in ["a", "b", "hub"] { state.versions.put(("host", host), host) }
  for i in 0..=50 { state.versions.put(("host", "{i}"), "{i}") }
  state.versions.put(("guest", "x"), "x")
  state.versions.put(("product", "1"), "1")
  state
}

test "only an admin changes roles" {
  who = each("admin", "manager", "")
  expect is_allowed(staffed(), who, state => state.roles.put("manager", [:tester]))
    == (who == "admin")
  expect is_allowed(staffed(), who, state => state.roles.remove("tester")) == (who == "admin")
}

test "only an engineer adds a version, and it never changes" {
  who = each("engineer", "tester", "admin", "")
  var before = staffed()
  before.versions.put(("host", "kvm"), "KVM")
  expect is_allowed(before, who, state => state.versions.put(("host", "xen"), "Xen"))
    == (who == "engineer")
  expect not is_allowed(before, who, state => state.versions.put(("host", "kvm"), "kvm"))
  expect not is_allowed(before, who, state => state.versions.remove(("host", "kvm")))
}

test "the quota of versions" {
  count = each(2_000, 2_001)
  expect is_allowed(
    staffed(),
    "engineer",
    state => for i in 1..count { state.versions.put(("guest", "{i}"), "a") },  // beside "x"
  ) == (count == 2_000)
}

const some_stamp = Stamp { by: "tess", at: Moment.epoch() }

fn a_result(outcome: Outcome) -> TestResult {
  TestResult {
    tested: Combination { host: "a", guest: "x", product: "1" },
    outcome,
    note: "",
    recorded: some_stamp,
  }
}

test "only a tester changes results" {
  who = each("tester", "engineer", "manager", "admin", "")
  expect is_allowed(staffed(), who, state => state.results.put("r", a_result(:pass)))
    == (who == "tester")
}

test "a result can only be retracted, and only once" {
  var before = staffed()
  before.results.put("r", a_result(:failure))
  retracted = TestResult {
    ..a_result(:failure),
    retraction: Retraction { reason: "bad disk", recorded: some_stamp },
  }

  expect is_allowed(before, "tester", state => state.results.put("r", retracted))
  expect not is_allowed(before, "tester", state => state.results.put("r", a_result(:pass)))
  expect not is_allowed(before, "tester", state => state.results.remove("r"))

  before.results.put("r", retracted)
  expect not is_allowed(before, "tester", state => state.results.put("r", a_result(:failure)))
}

test "the quotas of results, which keep room for failures" {
  set_time_limit(5m)
  var before = staffed()
  for count in [699_999, 700_000, 799_999, 800_000] {
    for i in before.results.size()..count { before.results.put(i.zero_pad(6), a_result(:failure)) }
    expect is_allowed(before, "tester", state => state.results.put("r", a_result(:pass)))
      == (count < 700_000)
    expect is_allowed(before, "tester", state => state.results.put("r", a_result(:failure)))
      == (count < 800_000)
  }
}

fn a_stand_in(tested: Str) -> StandIn {
  StandIn {
    axis: :host,
    tested,
    covers: "hub",
    mutual: true,
    reason: "same kernel",
    recorded: some_stamp,
  }
}

test "only an engineer changes stand-ins" {
  who = each("engineer", "tester", "manager", "admin", "")
  var before = staffed()
  before.stand_ins.put("s", a_stand_in("a"))
  expect is_allowed(before, who, state => state.stand_ins.put("t", a_stand_in("b")))
    == (who == "engineer")
  expect is_allowed(before, who, state => state.stand_ins.remove("s")) == (who == "engineer")
}

test "the quota of stand-ins counts both directions of a mutual one" {
  count = each(50, 51)
  expect is_allowed(
    staffed(),
    "engineer",
    state => for i in 0..count { state.stand_ins.put("{i}", a_stand_in("{i}")) },
  ) == (count == 50)
}

fn an_alias(alias: Str, version: Str = "a", axis: Axis = :host) -> DeclaredAlias {
  DeclaredAlias { entry: Alias { axis, alias, version }, recorded: some_stamp }
}

test "only an engineer changes aliases" {
  who = each("engineer", "tester", "manager", "admin", "")
  var before = staffed()
  before.aliases.put("1", an_alias("Xen"))
  is_engineer = who == "engineer"
  expect is_allowed(before, who, state => state.aliases.put("2", an_alias("KVM"))) == is_engineer
  expect is_allowed(before, who, state => state.aliases.remove("1")) == is_engineer
}

test "no name is both a version and an alias on one axis" {
  var before = staffed()
  before.aliases.put("1", an_alias("Xen 4"))
  expect not is_allowed(before, "engineer", state => state.aliases.put("2", an_alias("H UB")))
  expect is_allowed(before, "engineer", state => state.aliases.put("2", an_alias("x")))
  expect not is_allowed(before, "engineer", state => state.versions.put(("host", "xen4"), "xen4"))
  expect is_allowed(before, "engineer", state => state.versions.put(("guest", "xen4"), "xen4"))
}

test "the quota of aliases is for each axis" {
  count = each(2_000, 2_001)
  var before = staffed()
  before.aliases.put("guest", an_alias("y", "x", :guest))
  expect is_allowed(
    before,
    "engineer",
    state => for i in 0..count { state.aliases.put("{i}", an_alias("a{i}")) },
  ) == (count == 2_000)
}

fn an_exclusion() -> Exclusion {
  Exclusion { selection: Selection { product: "1" }, reason: "too old", recorded: some_stamp }
}

test "only a manager changes exclusions" {
  who = each("manager", "tester", "engineer", "admin", "")
  var before = staffed()
  before.exclusions.put("e", an_exclusion())
  is_manager = who == "manager"
  expect is_allowed(before, who, state => state.exclusions.put("f", an_exclusion())) == is_manager
  expect is_allowed(before, who, state => state.exclusions.remove("e")) == is_manager
}

test "the quota of exclusions" {
  count = each(1_000, 1_001)
  expect is_allowed(
    staffed(),
    "manager",
    state => for i in 0..count { state.exclusions.put("{i}", an_exclusion()) },
  ) == (count == 1_000)
}

test "every name is spelled as the catalog has it" {
  axis = each(Axis.all)
  name = each("Xen 4", "xen 4", "KVM")
  var before = staffed()
  before.versions.put((axis.name, "xen 4"), "Xen 4")
  before.versions.put((axis.name, "other"), "other")
  is_right = name == "Xen 4"

  failure = TestResult {
    ..a_result(:failure),
    tested: a_result(:pass).tested.with_part(axis, name),
  }

  expect is_allowed(before, "tester", state => state.results.put("r", failure)) == is_right

  for (tested, covers) in [(name, "other"), ("other", name)] {
    stand_in = StandIn { ..a_stand_in("a"), axis, tested, covers }
    expect is_allowed(before, "engineer", state => state.stand_ins.put("s", stand_in)) == is_right
  }

  alias = an_alias("Citrix", name, axis)
  expect is_allowed(before, "engineer", state => state.aliases.put("1", alias)) == is_right

  selection = match axis {
    :host => Selection { host: name }
    :guest => Selection { guest: name }
    :product => Selection { product: name }
  }

  exclusion = Exclusion { ..an_exclusion(), selection }
  expect is_allowed(before, "manager", state => state.exclusions.put("e", exclusion)) == is_right
}

test "every new reason can be seen" {
  reason = each("old", "\u{ad}")
  is_seen = reason == "old"
  var before = staffed()
  before.results.put("r", a_result(:pass))

  retracted = TestResult {
    ..a_result(:pass),
    retraction: Retraction { reason, recorded: some_stamp },
  }

  stand_in = StandIn { ..a_stand_in("a"), reason }
  exclusion = Exclusion { ..an_exclusion(), reason }
  expect is_allowed(before, "tester", state => state.results.put("r", retracted)) == is_seen
  expect is_allowed(before, "engineer", state => state.stand_ins.put("s", stand_in)) == is_seen
  expect is_allowed(before, "manager", state => state.exclusions.put("e", exclusion)) == is_seen

  (step, entry) = (Succession([], [], []), an_alias("Xen").entry)
  before.editions.publish(step, AliasSuccession(AliasUpdate([], [entry]), none), some_stamp)
  drop = AliasSuccession(AliasUpdate([entry], []), reason)
  expect is_allowed(before, "manager", state => state.editions.publish(step, drop, some_stamp))
    == is_seen
}

test "two spellings in an earlier release's catalog each find themselves" {
  var state = State {}
  state.versions.put(("host", "xen 4"), "Xen 4")
  state.versions.put(("host", "xen4"), "Xen4")
  expect state.spelling_of(:host, "XEN 4") == "Xen 4" and state.spelling_of(:host, "XEN4") == "Xen4"
  expect state.spelling_of(:host, "xen  4") == "Xen 4"
  expect state.spelling_of(:guest, "xen  4") is none
}

test "only a manager publishes an edition, and it never changes" {
  who = each("manager", "tester", "engineer", "admin", "")
  var before = staffed()
  (step, aliases) = (Succession([], [], []), AliasSuccession(AliasUpdate([], []), none))
  before.editions.publish(step, aliases, some_stamp)
  expect is_allowed(before, who, state => state.editions.publish(step, aliases, some_stamp))
    == (who == "manager")
  expect not is_allowed(before, who, state => state.editions = Editions())
}
