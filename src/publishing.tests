// These tests draw what staff have stored, with a catalog that has two spellings of each version,
// as one from an earlier release may.
import unicode
import ./combination { Axis, Combination, Selection }
import ./glossary { AliasSuccession, AliasUpdate }
import ./names { Name }
import ./state { Exclusion, Outcome, StandIn, TestResult }
import ./withdrawals { Succession }

// Each axis has these. The first two are one version, and the last two are its look-alike.
const spellings: List<Name> = ["ESXi 8", "ESXi8", "ESXi-8", "ESXi-8\u{200b}"]

type Spelling = Int where 0 <= it < 4
type Setup = [Spelling; 3]
type Position = Int where 0 <= it < 3  // of an axis

fn is_one_version(a: Spelling, b: Spelling) -> Bool { a / 2 == b / 2 }

fn every_setup() -> List<Setup> {
  List.filled_by(64, i => [Spelling(i / 16), Spelling(i / 4 % 4), Spelling(i % 4)])
}

fn named(setup: Setup) -> Combination {
  Combination {
    host: spellings[setup[0]],
    guest: spellings[setup[1]],
    product: spellings[setup[2]],
  }
}

fn rows_with(setups: [Setup]) -> List<Row> {
  rows.condense(Set.of(setups.map(setup => named(setup))))
}

type Fact =
  | pass(Setup)
  | failure(Setup)
  | stand_in(axis: Position, tested: Spelling, covers: Spelling)
  | exclusion(axis: Position, version: Spelling)

type Facts = List<Fact> where it.size <= 12

const some_stamp = Stamp { by: "tess", at: Moment.epoch() }

fn result_of(setup: Setup, outcome: Outcome) -> TestResult {
  TestResult { tested: named(setup), outcome, note: "", recorded: some_stamp }
}

fn save(edit state: State, id: Str, fact: Fact) {
  match fact {
    :pass(setup) => state.results.put(id, result_of(setup, :pass))
    :failure(setup) => state.results.put(id, result_of(setup, :failure))
    :stand_in(axis, tested, covers) => if tested != covers {
      stand_in = StandIn {
        axis: Axis.all[axis],
        tested: spellings[tested],
        covers: spellings[covers],
        mutual: false,
        reason: "same kernel",
        recorded: some_stamp,
      }

      if not state.stand_ins.has_conflict(id, stand_in) { state.stand_ins.put(id, stand_in) }
    }
    :exclusion(axis, version) => {
      selection = match Axis.all[axis] {
        :host => Selection { host: spellings[version] }
        :guest => Selection { guest: spellings[version] }
        :product => Selection { product: spellings[version] }
      }

      state.exclusions.put(id, Exclusion { selection, reason: "too old", recorded: some_stamp })
    }
  }
}

// Edition 1 has these rows, and the facts are saved in this order.
fn state_with(published: [Row], facts: [Fact]) -> State {
  var state = State()
  for axis in Axis.all {
    for name in spellings {
      state.versions.put((axis.name, unicode.name_key(name)), name)
    }
  }

  state.editions.publish(
    Succession([], published, []),
    AliasSuccession(AliasUpdate([], []), none),
    some_stamp,
  )
  for i, fact in facts { save(edit state, i.zero_pad(3), fact) }
  state
}

// The next four are a model that's written from NOTES.md.
fn has_failed(facts: [Fact], setup: Setup) -> Bool {
  facts.any(fact => {
    fact is :failure(failed) and [0, 1, 2].all(axis => is_one_version(failed[axis], setup[axis]))
  })
}

fn works(facts: [Fact], setup: Setup) -> Bool {
  facts.has(:pass(setup)) and not has_failed(facts, setup)
}

fn borrows(facts: [Fact], setup: Setup) -> Bool {
  facts.any(fact => {
    :stand_in(axis, tested, covers) = fact else return false
    var lender = setup
    lender[axis] = tested
    setup[axis] == covers and works(facts, lender)
  })
}

type Label = tested | borrowed | failed | excluded | without_evidence

fn label_of(facts: [Fact], setup: Setup) -> Label {
  if has_failed(facts, setup) { return :failed }
  if not works(facts, setup) and not borrows(facts, setup) { return :without_evidence }
  is_excluded =
    facts.any(fact => fact is :exclusion(axis, version) and is_one_version(version, setup[axis]))
  if is_excluded { :excluded } else if works(facts, setup) { :tested } else { :borrowed }
}

fn DraftView.rows_under(self, label: Label) -> List<Row> {
  match label {
    :tested => @added.tested
    :borrowed => @added.borrowed
    :failed => @withdrawn.failed
    :excluded => @withdrawn.excluded
    :without_evidence => @withdrawn.without_evidence
  }
}

test "a failure or an exclusion reaches every spelling, and a pass only its own" (
  passes: [Setup; 12],
  others: Facts,
) {
  facts = passes.map(setup => Fact.pass(setup)) + others

  // Between them, a full table and an empty one make the draft show every setup's label.
  from_empty = view_draft(state_with([], facts))
  from_full = view_draft(state_with(rows_with(every_setup()), facts))
  for setup in every_setup() {
    (c, expected) = (named(setup), label_of(facts, setup))
    expect rows.lists(from_full.rows, c) == (expected is :tested | :borrowed)
    expect Label.all.filter(label => {
      rows.lists(from_empty.rows_under(label) + from_full.rows_under(label), c)
    }) == [expected]
  }
}

// It's the whole reply but for the id, so it would cover a field that's added later.
fn DraftView.as_read(self) -> Text { json.encode(DraftView { ..self, id: "" }) }

test "an id is good for just as long as the draft reads the same" (
  published: [Setup; 12],
  passes: [Setup; 6],
  facts: Facts,
) {
  var state = state_with(rows_with(published), passes.map(setup => Fact.pass(setup)))
  for i, fact in facts {
    seen = view_draft(state)
    save(edit state, "later {i}", fact)
    now = view_draft(state)
    reads_the_same = now.as_read() == seen.as_read()
    expect (now.id == seen.id) == reads_the_same

    var after = copy state
    decision = Prepared(state, Approval { draft: seen.id }).carry_out(edit after, some_stamp)
    expect (decision is :stale) == not reads_the_same
  }
}

test "the order in which facts were saved shows nowhere in the draft" (
  published: [Setup; 12],
  passes: [Setup; 12],
  others: Facts,
) {
  (table, facts) = (rows_with(published), passes.map(setup => Fact.pass(setup)) + others)
  expect view_draft(state_with(table, facts)) == view_draft(state_with(table, facts.reversed()))
}

// An earlier release may have put its rows in another order.
test "the same combinations aren't published again, however the table has them" (
  passes: [Setup; 12],
) {
  table = rows_with(passes).reversed()
  var state = state_with(table, passes.map(setup => Fact.pass(setup)))
  prepared = Prepared(state, Approval { draft: view_draft(state).id })
  expect prepared.carry_out(edit state, some_stamp) is :unchanged
}
