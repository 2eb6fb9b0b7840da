// The stored data, and the rules that every change to it has to pass.
part state_rules

import error
import json { Json }
import server/http
import server/saved_state { Tx }
import server/store
import ./combination { Axis, Combination, Selection }
import ./editions { Editions }
import ./glossary { Alias }
import ./names { Name }
import ./quotas { Quota }
import ./remarks { Note, Reason, Stamp }
import ./spellings

// A job at the company. One person may have several, and none includes another.
pub type Role = tester | engineer | manager
pub Role is Json

// Whoever has at least this rank in the account library manages accounts. It brings no Role with
// it.
pub const admin_rank = 1

pub type Outcome = pass | failure
pub Outcome is Json { failure as "fail" }

pub data Retraction is Json { reason: Reason, recorded: Stamp }

pub data TestResult {
  tested: Combination,
  outcome: Outcome,
  note: Note,
  recorded: Stamp,
  retraction: Retraction? = none,
}

pub type Results = store.Table<Text, TestResult, store.InMemory, ResultIndexes>

pub data ResultIndexes { standing_pass: store.Index<(Text, Text, Text)> }

pub ResultIndexes is store.Indexes<Text, TestResult> {
  fn add_keys(edit self, _id: Text, stored: TestResult) {
    if stored.outcome == :pass and stored.retraction is none {
      @standing_pass.add((stored.tested.host, stored.tested.guest, stored.tested.product))
    }
  }
}

// A pass with the version `tested` also counts for `covers`, and the reverse too if it's mutual.
pub data StandIn {
  axis: Axis,
  tested: Name,
  covers: Name,
  mutual: Bool,
  reason: Reason,
  recorded: Stamp,
} where tested != covers

// Each version that it lets lend a pass, with the one that may borrow it.
pub fn StandIn.directions(self) -> List<(Name, Name)> {
  if @mutual { [(@tested, @covers), (@covers, @tested)] } else { [(@tested, @covers)] }
}

pub data StandInIndexes {
  direction: store.Index<(Text, Text, Text)>,
  lender: store.Index<(Text, Text)>,
}

pub StandInIndexes is store.Indexes<Text, StandIn> {
  fn add_keys(edit self, _id: Text, stand_in: StandIn) {
    for (tested, covers) in stand_in.directions() {
      // It's unique so that revoking a stand-in can't leave a twin in force.
      @direction.add_unique((stand_in.axis.name, tested, covers))
      @lender.add((stand_in.axis.name, tested))
    }
  }
}

// The catalog, by axis and `spellings.storage_key`. Its index finds every spelling of a version.
pub type Versions = store.Table<(Text, Text), Name, store.InMemory, VersionIndexes>

pub data VersionIndexes { version: store.Index<(Text, Text)> }

pub VersionIndexes is store.Indexes<(Text, Text), Name> {
  fn add_keys(edit self, id: (Text, Text), name: Name) {
    // It isn't unique, since a catalog from an earlier release may have two spellings of a version.
    @version.add((id.0, names.key_of(name)))
  }
}

pub data DeclaredAlias { entry: Alias, recorded: Stamp }

pub data AliasIndexes { name: store.Index<(Text, Text)>, axis: store.Index<Text> }

pub AliasIndexes is store.Indexes<Text, DeclaredAlias> {
  fn add_keys(edit self, _id: Text, declared: DeclaredAlias) {
    @name.add_unique((declared.entry.axis.name, names.key_of(declared.entry.alias)))
    @axis.add(declared.entry.axis.name)
  }
}

pub data Exclusion { selection: Selection, reason: Reason, recorded: Stamp }

pub table quota_for(outcome: Outcome) -> Quota {
  :pass    => :passes
  :failure => :failures
}

pub type State {
  pub roles: store.Table<Text, List<Role>> = store.Table(),  // by member
  pub versions: Versions = store.Table(),
  pub aliases: store.Table<Text, DeclaredAlias, store.InMemory, AliasIndexes> = store.Table(),
  pub results: Results = store.Table(),
  pub stand_ins: store.Table<Text, StandIn, store.InMemory, StandInIndexes> = store.Table(),
  pub exclusions: store.Table<Text, Exclusion> = store.Table(),
  pub editions: Editions = Editions(),
  pub readonly revision: Int = 0,  // It goes up with each change that could alter the draft.
}

pub State is store.Tables

pub fn State.new() -> State { State {} }

pub fn State.roles_of(self, member: Str) -> List<Role> { @roles.get(member) else [] }

// The catalog's spelling of a name. If it has two, this finds the closer one, so that new results
// join those that are already under it.
pub fn State.spelling_of(self, axis: Axis, name: Str) -> Name? {
  // The same name apart from case. An earlier release may have cataloged its invisible characters.
  if @stored_as(axis, name) is some(found) { return found }

  // The same apart from invisible characters too, such as those that were pasted in with it.
  if @stored_as(axis, names.without_invisibles(name)) is some(found) { return found }

  // Any other spelling, such as one with other spacing.
  @versions.all_with_key(it => it.version, (axis.name, names.key_of(name))).values().first()
}

fn State.stored_as(self, axis: Axis, name: Str) -> Name? {
  @versions.get((axis.name, spellings.storage_key(name)))
}

pub fn State.meaning_of_alias(self, axis: Axis, name: Str) -> Name? {
  (_, declared) = try @aliases.find(it => it.name, (axis.name, names.key_of(name)))
  declared.entry.version
}

// What staff mean by a name. Customers go by the latest edition's aliases instead.
pub fn State.version_named(self, axis: Axis, name: Str) -> Name? {
  @spelling_of(axis, name) else @meaning_of_alias(axis, name)
}

pub proof fn a_new_store_is_unbroken() {
  claim State {}.editions.is_unbroken() and State {}.editions.announces_drops()
}

// While the revision stays the same, so does all that a draft is made from. `rules` proves this of
// each change, and the lemma below extends it to any number of them.
pub spec fn State.comes_after(self, earlier: State) -> Bool {
  @revision > earlier.revision
    or (@revision == earlier.revision
      and (every id: Text {
        @results.row(id) == earlier.results.row(id)
          and @aliases.row(id) == earlier.aliases.row(id)
          and @stand_ins.row(id) == earlier.stand_ins.row(id)
          and @exclusions.row(id) == earlier.exclusions.row(id)
      })
      and (every number: Int {
        @editions.by_number.row(number) == earlier.editions.by_number.row(number)
      })
      and @editions.latest_number() == earlier.editions.latest_number())
}

pub proof fn coming_after_adds_up(first: State, second: State, third: State) {
  claim first.comes_after(first)
  claim if second.comes_after(first) and third.comes_after(second) { third.comes_after(first) }
}

pub const database = saved_state.Database<State>.new()

// This is all of the data that a public route can reach. customers.stet has the claim.
pub fn read_published<T: Copy + Owned>(
  request: http.Request,
  read: pure fn(Editions) -> T fails error.Error,
) -> T {
  database.read(request, state => read(state.editions))
}

pub State is saved_state.Stored {
  keeps_members = true

  fn add_to_change(before: State, edit after: State, edit _tx: Tx) {
    // Comparing the sizes lets a proof see that a batch of results is a change.
    same_draft = after.results.size() == before.results.size()
      and after.results.all_changes(before.results, (_, _, _) => false)
      and after.aliases.all_changes(before.aliases, (_, _, _) => false)
      and after.stand_ins.all_changes(before.stand_ins, (_, _, _) => false)
      and after.exclusions.all_changes(before.exclusions, (_, _, _) => false)
      and after.editions.by_number.all_changes(before.editions.by_number, (_, _, _) => false)
      and after.editions.latest_number() == before.editions.latest_number()
    if not same_draft { after.revision += 1 }
  }

  // The routes make their own refusals, so all but the quotas are for the day that one has a bug.
  // The quotas come last, since a change is refused for the first rule that it breaks.
  fn rules(before: State, after: State, edit tx: Tx) {
    check_roles(before, after, edit tx)
    check_retractions(before, after, edit tx)
    check_names(before, after, edit tx)
    check_reasons(before, after, edit tx)

    // These are too slow to check at each change, so they're only proved. A test that breaks a rule
    // on purpose skips them, and package.stet lets no route do that.
    if not tx.skips_proof {
      proved require if before.editions.is_unbroken() { after.editions.is_unbroken() }
      proved require after.comes_after(before)
    }

    check_quotas(before, after, edit tx)
  }
}
