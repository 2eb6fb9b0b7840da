// The published editions. Their table is private, so `publish` is the only way to change it.
import server/store
import ./remarks { Stamp }
import ./rows { Row }
import ./withdrawals { Notice, Succession }

pub data Edition { rows: List<Row>, notices: List<Notice>, published: Stamp }

// They're numbered from 1, with no gaps.
pub type Editions { pub readonly by_number: store.Table<Int, Frozen<Edition>> = store.Table() }
pub Editions is store.Tables

pub fn Editions.new() -> Editions { Editions {} }

// It's 0 before the first edition.
pub fn Editions.latest_number(self) -> Int { @by_number.size() }

pub fn Editions.latest(self) -> Frozen<Edition>? { @by_number.get(@latest_number()) }

// What customers are told today.
pub fn Editions.current_rows(self) -> List<Row> {
  if @latest() is some(edition) { edition.rows } else { [] }
}

// There are none before the first edition.
pub spec fn Editions.rows_in(self, number: Int) -> [Row] {
  if @by_number.row(number) is some(edition) { edition.rows } else { [] }
}

// No number is skipped, and each edition's notices account for the one before it. `State.rules`
// proves that every route keeps this true.
pub spec fn Editions.is_unbroken(self) -> Bool {
  (every number: Int {
    (@by_number.row(number) is not none) == (1 <= number <= @latest_number())
  })
    and every number in 1..=@latest_number() {
      @by_number.row(number) is some(edition)
        and withdrawals.accounts_for(edition.notices, @rows_in(number - 1), edition.rows)
    }
}

pub fn Editions.publish(edit self, succession: Succession, published: Stamp) {
  claim if (old self).is_unbroken() { @is_unbroken() }
  claim @latest_number() == (old self).latest_number() + 1
  claim @current_rows() == succession.after
  claim @latest()?.notices == succession.notices
  claim @latest() is some(new)
    and withdrawals.accounts_for(new.notices, (old self).current_rows(), new.rows)

  // No earlier edition changes.
  claim every number, edition in (old @by_number).contents() { @by_number.row(number) == edition }

  if succession.before != @current_rows() { panic("the notices were written for another edition") }
  edition = Edition { rows: succession.after, notices: succession.notices, published }
  @by_number.insert(@latest_number() + 1, Frozen.of(edition))
}
