// Which of a cell's names the pages show as a range. This is rule 14 of NOTES.md.
//
// A reader takes a range to include whatever is between its ends. Being neighbors in the editions
// isn't enough, since a version that failed may never have been published, so the numbers have to
// count up too. The catalog would know of that version, but a page that used it would give it away.
import ./editions { Editions }
import ./names { Name }

const min_run_size = 3

pub data Ranges { hosts: Successors, guests: Successors, products: Successors }

pub fn Ranges.new(editions: Editions) -> Ranges {
  Ranges {
    hosts: Successors(editions.listed_on(:host).keys()),
    guests: Successors(editions.listed_on(:guest).keys()),
    products: Successors(editions.listed_on(:product).keys()),
  }
}

// For the versions on one axis, the one that may come next in a range.
pub type Successors { by_name: Map<Name, Name> }

pub fn Successors.new(published: [Name]) -> Successors {
  ordered = names.in_order(published)
  var by_name = Map<Name, Name>()
  for i in 1..ordered.size {
    if names.counts_up_to(ordered[i - 1], ordered[i]) { by_name[ordered[i - 1]] = ordered[i] }
  }

  Successors { by_name }
}

// Splits a cell into its lines, each of which is one name or a run.
pub fn Successors.lines_of(self, cell: [Name]) -> List<[Name]> {
  var lines = List<[Name]>(), done = 0
  while done < cell.size {
    run_size = @run_size(cell[done..])
    end = done + if run_size >= min_run_size { run_size } else { 1 }
    lines.push(cell[done..end])
    done = end
  }

  lines
}

// How many names at the start follow one another.
fn Successors.run_size(self, versions: [Name]) -> Int {
  var size = 1
  while size < versions.size and @by_name.get(versions[size - 1]) == versions[size] { size += 1 }
  size
}
