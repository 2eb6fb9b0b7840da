// The published editions. Their table is private, so `publish` is the only way to change it.
import server/store
import ./combination { Axis, Combination }
import ./glossary { Alias, AliasNotice, AliasSuccession }
import ./names { Name }
import ./remarks { Stamp }
import ./rows { Row, in_rows }
import ./withdrawals { Notice, Succession }

pub data Edition {
  rows: List<Row>,
  notices: List<Notice>,
  published: Stamp,
  aliases: List<Alias> = [],
  alias_notice: AliasNotice? = none,
}

// They're numbered from 1, with no gaps.
pub type Editions { pub readonly by_number: store.Table<Int, Frozen<Edition>> = store.Table() }
pub Editions is store.Tables

pub fn Editions.new() -> Editions { Editions {} }

// It's 0 before the first edition.
pub fn Editions.latest_number(self) -> Int { @by_number.size() }

pub fn Editions.latest(self) -> Frozen<Edition>? { @by_number.get(@latest_number()) }

// What customers are told today.
pub fn Editions.current_rows(self) -> List<Row> {
  if @latest() is some(edition) { edition.rows } else { [] }
}

pub fn Editions.current_aliases(self) -> List<Alias> {
  if @latest() is some(edition) { edition.aliases } else { [] }
}

// The latest rows have it, or some edition's notice does.
pub spec fn Editions.mentions(self, c: Combination) -> Bool {
  in_rows(@current_rows(), c)
    or any _, edition in @by_number.contents() { withdrawals.in_notices(edition.notices, c) }
}

pub spec fn Editions.has_listed(self, axis: Axis, name: Name) -> Bool {
  rows.has_name(@current_rows(), axis, name) or any _, edition in @by_number.contents() {
    any notice in edition.notices { rows.has_name(notice.rows, axis, name) }
  }
}

// The versions that any edition has listed. Whatever has left the table is in a notice, so this
// needn't read the earlier editions' rows.
pub fn Editions.listed_on(self, axis: Axis) -> Set<Name> {
  claim every name: Name { result.has(name) == @has_listed(axis, name) }
  claim every c: Combination {
    if @mentions(c) { result.has(c.part(axis)) }
  }

  var found = Set<Name>()
  for entry in @by_number.all() {
    invariant every name: Name {
      found.has(name) == any number, edition in @by_number.contents() {
        not _rest.rows_left().has(number)
          and any notice in edition.notices { rows.has_name(notice.rows, axis, name) }
      }
    }

    add_withdrawn_names(edit found, entry.value().notices, axis)
  }

  if @latest() is some(latest) { rows.add_names(edit found, latest.rows, axis) }
  found
}

fn add_withdrawn_names(edit found: Set<Name>, notices: [Notice], axis: Axis) {
  claim every name: Name {
    found.has(name)
      == ((old found).has(name) or any notice in notices { rows.has_name(notice.rows, axis, name) })
  }

  for notice in notices { rows.add_names(edit found, notice.rows, axis) }
}

// There are none before the first edition.
pub spec fn Editions.rows_in(self, number: Int) -> [Row] {
  if @by_number.row(number) is some(edition) { edition.rows } else { [] }
}

pub spec fn Editions.aliases_in(self, number: Int) -> [Alias] {
  if @by_number.row(number) is some(edition) { edition.aliases } else { [] }
}

// What a customer means by a name, going by that edition's aliases.
pub spec fn Editions.meaning_in(self, number: Int, axis: Axis, typed: Name) -> Name {
  glossary.meaning_of(@aliases_in(number), axis, typed) else typed
}

// No number is skipped, and each edition's notices account for the one before it. `State.rules`
// proves that every route keeps this true.
pub spec fn Editions.is_unbroken(self) -> Bool {
  (every number: Int {
    (@by_number.row(number) is not none) == (1 <= number <= @latest_number())
  })
    and every number in 1..=@latest_number() {
      @by_number.row(number) is some(edition)
        and withdrawals.accounts_for(edition.notices, @rows_in(number - 1), edition.rows)
    }
}

// No alias has lost its meaning without a notice. main.stet has the claim.
pub spec fn Editions.announces_drops(self) -> Bool {
  every number in 1..=@latest_number() {
    @by_number.row(number) is some(edition)
      and glossary.accounts_for(edition.alias_notice, @aliases_in(number - 1), edition.aliases)
  }
}

// No version that was ever published would now be read as an alias. main.stet claims this too.
pub spec fn Editions.hides_no_version(self) -> Bool {
  every c: Combination, axis: Axis {
    if @mentions(c) {
      glossary.meaning_of(@current_aliases(), axis, c.part(axis)) is none
    }
  }
}

pub fn Editions.publish(
  edit self,
  succession: Succession,
  aliases: AliasSuccession,
  published: Stamp,
) {
  claim if (old self).is_unbroken() { @is_unbroken() }
  claim if (old self).is_unbroken() and (old self).announces_drops() { @announces_drops() }
  claim @latest_number() == (old self).latest_number() + 1
  claim @current_rows() == succession.after
  claim @latest()?.notices == succession.notices
  claim @current_aliases() == aliases.after
  claim @latest() is some(new)
    and new.alias_notice == aliases.notice
    and withdrawals.accounts_for(new.notices, (old self).current_rows(), new.rows)

  // No earlier edition changes.
  claim every number, edition in (old @by_number).contents() { @by_number.row(number) == edition }

  if succession.before != @current_rows() or aliases.before != @current_aliases() {
    panic("the notices were written for another edition")
  }

  edition = Edition {
    rows: succession.after,
    notices: succession.notices,
    published,
    aliases: aliases.after,
    alias_notice: aliases.notice,
  }

  @by_number.insert(@latest_number() + 1, Frozen.of(edition))
}
