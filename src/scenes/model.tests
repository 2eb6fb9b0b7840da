// Compares the whole server with a plain model, which is written from SPEC.md and NOTES.md and
// calls none of the server's code.
import json
import server/scenarios { Reply, TestClient, anonymous, kill, start }
import ../combination { Axis }
import ../glossary { Alias }
import ../rows { Row }
import ./helpers/replies { page_tables, rows_at }
import ./helpers/requests { add_alias, check, declare, exclude, publish, record, retract }
import ./helpers/setups { Team, add_numbered_versions, set_up_team, with_server }

// A setup is a host, a guest and a product, each of which is "0", "1" or "2".
type Digit = Int where 0 <= it <= 2
type Setup = [Digit; 3]

// Each axis may have one alias, "3", which a customer may type in place of a version.
const alias_name = 3
type Meanings = [Digit?; 3]
type Spelling = [Int; 3]

type Step =
  | pass(Setup)
  | failure(Setup)
  | retract_oldest
  | stand_in(axis: Digit, tested: Digit, covers: Digit, mutual: Bool)
  | revoke_oldest
  | exclude_version(axis: Digit, version: Digit)
  | lift_oldest
  | alias(axis: Digit, version: Digit)
  | delete_oldest_alias
  | publish_draft
  | crash

type Steps = List<Step> where it.size <= 30

// What an edition withdrew, and the axis and the version of each alias that it dropped.
data Loss { setups: List<Setup>, aliases: List<(Int, Digit?)> }

// The lists have what's still in force, with its id.
data Model {
  results: List<(Text, Setup, Bool)> = [],
  stand_ins: List<(Text, Digit, Digit, Digit)> = [],
  exclusions: List<(Text, Digit, Digit)> = [],
  aliases: List<(Text, Digit, Digit)> = [],
  table: List<Setup> = [],
  meanings: Meanings = [none; 3],  // as published
  ever_listed: List<Setup> = [],
  losses: List<Loss> = [],
  promises: Map<Spelling, Int> = Map(),  // the last edition in which a check said "supported"
}

fn every_setup() -> List<Setup> {
  List.filled_by(27, i => [Digit(i / 9), Digit(i / 3 % 3), Digit(i % 3)])
}

fn every_spelling() -> List<Spelling> { List.filled_by(64, i => [i / 16, i / 4 % 4, i % 4]) }

fn Model.has_result(self, setup: Setup, passed: Bool) -> Bool {
  @results.any(((_, tested, outcome)) => tested == setup and outcome == passed)
}

fn Model.works(self, setup: Setup) -> Bool {
  @has_result(setup, true) and not @has_result(setup, false)
}

fn Model.approves(self, setup: Setup) -> Bool {
  @has_evidence(setup) and not @exclusions.any(((_, axis, version)) => setup[axis] == version)
}

fn Model.has_evidence(self, setup: Setup) -> Bool {
  if @has_result(setup, false) { return false }
  @works(setup) or @stand_ins.any(((_, axis, tested, covers)) => {
    var lender = setup
    lender[axis] = tested
    setup[axis] == covers and @works(lender)
  })
}

// Where the draft should show this setup as a change, if anywhere.
fn Model.label_of(self, setup: Setup) -> Text? {
  if @approves(setup) == @table.has(setup) { return none }
  if @approves(setup) {
    return if @works(setup) { "added.tested" } else { "added.borrowed" }
  }

  if @has_result(setup, false) { return "withdrawn.failed" }
  if @has_evidence(setup) { "withdrawn.excluded" } else { "withdrawn.without_evidence" }
}

const labels: List<Text> = [
  "added.tested", "added.borrowed", "withdrawn.failed", "withdrawn.excluded",
  "withdrawn.without_evidence",
]

// The setups in a reply's rows, in order. One that's in two rows comes twice.
fn setups_at(reply: Reply, path: Str) -> List<Setup> {
  found = json.decode<List<Row>>(reply.json_at(path))
  every_setup().flat_map(setup => {
    count = found.count(
      row => row.hosts.has("{setup[0]}")
        and row.guests.has("{setup[1]}")
        and row.products.has("{setup[2]}")
    )
    List.filled(count, setup)
  })
}

// How the page should show a reply's rows. Here the only run is all three versions.
fn shortened(reply: Reply, path: Str) -> Text { rows_at(reply, path).replace("0,1,2", "0 to 2") }

fn has_version(setups: [Setup], axis: Int, version: Int) -> Bool {
  setups.any(setup => setup[axis] == version)
}

fn Model.to_carry(self) -> Meanings {
  listed = @ever_listed + every_setup().filter(setup => @approves(setup))
  var meanings: Meanings = [none; 3]
  for (_, axis, version) in @aliases {
    if has_version(listed, axis, version) { meanings[axis] = version }
  }

  meanings
}

// The JSON for the aliases that don't have the same meaning in `others`.
fn entries_of(meanings: Meanings, others: Meanings = [none; 3]) -> Text {
  var entries = List<Alias>()
  for i, axis in Axis.all {
    if meanings[i] is some(version) and others[i] != version {
      entries.push(Alias { axis, alias: "{alias_name}", version: "{version}" })
    }
  }

  json.encode(entries)
}

fn Model.publish(edit self, manager: TestClient) {
  approved = every_setup().filter(setup => @approves(setup))
  lost = @table.filter(setup => not approved.has(setup))
  meanings = @to_carry()
  dropped =
    [0, 1, 2].filter(axis => @meanings[axis] is not none and @meanings[axis] != meanings[axis])
  without_notice = publish(manager)
  if approved == @table and meanings == @meanings {
    expect without_notice.text_at("error") == "no_changes"
    return
  }

  if lost.is_empty() and dropped.is_empty() {
    expect without_notice.status() == 201
  } else {
    expect setups_at(without_notice, "unexplained") == lost
    with_notices = publish(
      manager,
      withdrawals: if lost.is_empty() { none } else { `[{"reason":"Restore hangs"}]` },
      alias_reason: if dropped.is_empty() { none } else { "Named in error" },
    )
    expect with_notices.status() == 201
    if not lost.is_empty() {
      expect setups_at(anonymous().get("/table"), "withdrawals.0.rows") == lost
    }
  }

  @losses.push(Loss { setups: lost, aliases: dropped.map(axis => (axis, @meanings[axis])) })
  @ever_listed.extend(approved)
  @table = approved
  @meanings = meanings
  for typed in every_spelling() { @check(typed) }
}

fn Model.meaning_of(self, axis: Int, name: Int) -> Int {
  if name == alias_name and @meanings[axis] is some(version) { version } else { name }
}

fn Model.check(edit self, typed: Spelling) {
  verdict = check("{typed[0]}", "{typed[1]}", "{typed[2]}")
  meant = [0, 1, 2].map(axis => @meaning_of(axis, typed[axis]))
  setup = every_setup().first_where(other => other.map(digit => Int(digit)) == meant)
  is_supported = @table.any(other => other == setup)
  expect verdict.json_at("supported") == "{is_supported}"
  expect verdict.int_at("alternatives.size") == if is_supported { 0 } else { min(@table.size, 5) }
  for i, axis in Axis.all {
    expect verdict.text_at("setup.{axis.name}") == "{meant[i]}"
    expect verdict.json_at("unknown").contains(axis.name) != has_version(@ever_listed, i, meant[i])
  }

  last = @losses.find_last_where(loss => {
    loss.setups.any(other => other == setup)
      or loss.aliases.any(
        ((axis, version)) => typed[axis] == alias_name and @meanings[axis] != version
      )
  })

  if not is_supported and last is some(position) {
    is_withdrawal = @losses[position].setups.any(other => other == setup)
    expect verdict.int_at("withdrawn.edition") == position + 1
    expect verdict.text_at("withdrawn.reason")
      == if is_withdrawal { "Restore hangs" } else { "Named in error" }
  } else {
    expect verdict.json_at("withdrawn") == "null"
  }

  // Rule 4, going only by what the server has said.
  if verdict.json_at("supported") == "true" {
    @promises[typed] = verdict.int_at("edition")
  } else if @promises.get(typed) is some(edition) {
    expect verdict.int_at("withdrawn.edition") > edition
  }
}

// Asks about the parts of the setup that are on these axes.
fn Model.check_options(self, typed: Spelling, axes: [Int]) {
  query = axes.map(axis => "{Axis.all[axis].name}={typed[axis]}").join("&")
  expect setups_at(anonymous().get("/options?{query}"), "rows") == @table.filter(setup => {
    axes.all(axis => setup[axis] == @meaning_of(axis, typed[axis]))
  })
}

fn Model.take_step(edit self, team: Team, step: Step) {
  axes = ["host", "guest", "product"]
  match step {
    :pass(setup) | :failure(setup) => {
      passed = step is :pass(_)
      line = "{setup[0]}/{setup[1]}/{setup[2]}/{if passed { "pass" } else { "fail" }}"
      @results.push((record(team.tester, [line]).text_at("ids.0"), setup, passed))
    }
    :retract_oldest => if not @results.is_empty() {
      expect retract(team.tester, @results.remove(0).0).status() == 200
    }
    :stand_in(axis, tested, covers, mutual) => {
      reply = declare(team.engineer, axes[axis], "{tested}", "{covers}", mutual)
      is_repeat = @stand_ins.any(((_, on, from, to)) => {
        on == axis
          and ((from, to) == (tested, covers) or (mutual and (to, from) == (tested, covers)))
      })

      expect reply.status() == if tested == covers { 400 } else if is_repeat { 409 } else { 201 }
      if reply.status() == 201 {
        @stand_ins.push((reply.text_at("id"), axis, tested, covers))
        if mutual { @stand_ins.push((reply.text_at("id"), axis, covers, tested)) }
      }
    }
    :revoke_oldest => if not @stand_ins.is_empty() {
      id = @stand_ins.remove(0).0
      expect team.engineer.delete("/stand-ins/{id}").status() == 204
      @stand_ins.retain(other => other.0 != id)
    }
    :exclude_version(axis, version) => {
      selection = json.object().put(axes[axis], "{version}").finish()
      @exclusions.push((exclude(team.manager, selection).text_at("id"), axis, version))
    }
    :lift_oldest => if not @exclusions.is_empty() {
      expect team.manager.delete("/exclusions/{@exclusions.remove(0).0}").status() == 204
    }
    :alias(axis, version) => {
      if @aliases.find_where(((_, on, _)) => on == axis) is some(position) {
        expect team.engineer.delete("/aliases/{@aliases.remove(position).0}").status() == 204
      }

      id = add_alias(team.engineer, "{alias_name}", "{version}", axes[axis]).text_at("id")
      @aliases.push((id, axis, version))
    }
    :delete_oldest_alias => if not @aliases.is_empty() {
      expect team.engineer.delete("/aliases/{@aliases.remove(0).0}").status() == 204
    }
    :publish_draft => @publish(team.manager)
    :crash => {
      kill()
      start([])
    }
  }
}

test "the server agrees with a plain model" (
  first_passes: [Setup; 5],
  first_meanings: Setup,
  steps: Steps,
) with scenarios {
  set_time_limit(5m)
  with_server(() => {
    team = set_up_team()
    add_numbered_versions(team, 3)

    // It starts from a published table, so that there's something to borrow from and to withdraw.
    var model = Model {}
    for setup in first_passes { model.take_step(team, :pass(setup)) }
    for axis, version in first_meanings { model.take_step(team, :alias(axis, version)) }
    model.publish(team.manager)
    for step in steps + [Step.publish_draft] {
      model.take_step(team, step)
      draft = team.tester.get("/draft")
      expect setups_at(draft, "rows") == every_setup().filter(setup => model.approves(setup))
      for label in labels {
        expect setups_at(draft, label)
          == every_setup().filter(setup => model.label_of(setup) == label)
      }

      expect draft.json_at("aliases.added") == entries_of(model.to_carry(), model.meanings)
      expect draft.json_at("aliases.dropped") == entries_of(model.meanings, model.to_carry())

      table = anonymous().get("/table")
      expect setups_at(table, "rows") == model.table
      expect page_tables()[0] == shortened(table, "rows")
      expect table.json_at("aliases") == entries_of(model.meanings)
    }

    for typed in every_spelling() {
      model.check(typed)
      model.check_options(typed, [0, 1, 2].filter(axis => typed[axis] != first_passes[0][axis]))
    }
  })
}

// Drawn steps seldom bring an alias back, so this tries every history of one over four editions.
test "checks agree with the plain model as an alias comes and goes" with scenarios {
  set_time_limit(5m)
  (gone, same, other) = (Step.delete_oldest_alias, Step.alias(0, 0), Step.alias(0, 1))
  history = [same, each(gone, same, other), each(gone, same, other), each(gone, same, other)]
  with_server(() => {
    team = set_up_team()
    add_numbered_versions(team, 3)
    var model = Model {}
    for step in [Step.pass([0, 0, 0]), :pass([0, 0, 1]), :pass([1, 0, 0])] {
      model.take_step(team, step)
    }

    for i, step in history {
      model.take_step(team, step)
      if i == 1 { model.take_step(team, :failure([0, 0, 1])) }
      model.publish(team.manager)
    }
  })
}
