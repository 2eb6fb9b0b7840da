// Which of a cell's names the pages show as a range. This is rule 11 of NOTES.md.
//
// A reader takes a range to include whatever is between its ends. Being neighbors in the editions
// isn't enough, since a version that failed may never have been published, so the numbers have to
// count up too. The catalog would know of that version, but a page that used it would give it away.
import ./editions { Editions }
import ./names { Name, order_of }

const min_run_size = 3

pub data Ranges { hosts: Successors, guests: Successors, products: Successors }

pub fn Ranges.new(editions: Editions) -> Ranges {
  Ranges {
    hosts: Successors(editions.listed_on(:host).keys()),
    guests: Successors(editions.listed_on(:guest).keys()),
    products: Successors(editions.listed_on(:product).keys()),
  }
}

// For the versions on one axis, the one that may come next in a range.
pub type Successors { by_name: Map<Name, Name> }

pub fn Successors.new(published: [Name]) -> Successors {
  claim every name, next in result.by_name { names.counts_up_to(name, next) }
  claim every name, next in result.by_name {
    every other in published { not (order_of(name) < order_of(other) < order_of(next)) }
  }

  ordered = names.in_order(published)
  var by_name = Map<Name, Name>()
  for i in 1..ordered.size {
    if names.counts_up_to(ordered[i - 1], ordered[i]) { by_name[ordered[i - 1]] = ordered[i] }
  }

  Successors { by_name }
}

spec fn Successors.is_run(self, versions: [Name]) -> Bool {
  every i in 1..versions.size { @by_name.get(versions[i - 1]) == versions[i] }
}

// Splits a cell into its lines, each of which is one name or a run.
pub fn Successors.lines_of(self, cell: [Name]) -> List<[Name]> {
  claim result.flat_map(line => line) == cell
  claim every line in result { line.size == 1 or (line.size >= 3 and @is_run(line)) }

  var lines = List<[Name]>(), done = 0
  while done < cell.size {
    run_size = @run_size(cell[done..])
    end = done + if run_size >= min_run_size { run_size } else { 1 }
    lines.push(cell[done..end])
    done = end
  }

  lines
}

// How many names at the start follow one another.
fn Successors.run_size(self, versions: [Name]) -> Int {
  var size = 1
  while size < versions.size and @by_name.get(versions[size - 1]) == versions[size] { size += 1 }
  size
}

// A customer who sees that their version is within a range isn't misled: if it was ever published,
// the range stands for it.
pub proof fn a_run_hides_no_gap(published: [Name], run: [Name], own: Name) {
  require published.has(own), run.size > 0
  claim if Successors(published) returns successors
      and successors.is_run(run)
      and (every name in run { order_of(name) returns _ })
      and order_of(run[0]) <= order_of(own) <= order_of(run[run.size - 1]) {
    any name in run { order_of(name) == order_of(own) }
  }

  if run.size > 1 { a_run_hides_no_gap(published, run[..run.size - 1], own) }
}
