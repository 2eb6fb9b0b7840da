// Which combinations have evidence. This is rules 1 and 2 of NOTES.md.
import ./combination { Axis, Combination }
import ./names { Name }
import ./spellings { SetupSet }

// For each version, the versions on its axis that it stands in for.
pub type Links = Map<(Axis, Name), List<Name>>

// A pass is of one spelling, and a failure is of them all. A combination may have both.
pub data Evidence { passed: Set<Combination>, failed: SetupSet, links: Links }

pub spec fn Evidence.counts_against(self, c: Combination) -> Bool { @failed.includes(c) }

pub fn Evidence.failed_among(self, combinations: Set<Combination>) -> Set<Combination> {
  claim every c: Combination {
    result.has(c) == (combinations.has(c) and @counts_against(c))
  }

  var found = Set<Combination>()
  for c in combinations {
    if @failed.has(c) { found.add(c) }
  }

  found
}

pub spec fn stands_in(links: Links, axis: Axis, tested: Name, covers: Name) -> Bool {
  links.get((axis, tested)) is some(covered) and covered.has(covers)
}

// The two differ in one part at most, where the lender's version stands in for the borrower's.
pub spec fn lends(links: Links, lender: Combination, c: Combination) -> Bool {
  (stands_in(links, :host, lender.host, c.host)
      and lender.guest == c.guest
      and lender.product == c.product)
    or (lender.host == c.host
      and stands_in(links, :guest, lender.guest, c.guest)
      and lender.product == c.product)
    or (lender.host == c.host
      and lender.guest == c.guest
      and stands_in(links, :product, lender.product, c.product))
}

pub spec fn is_supported(evidence: Evidence, c: Combination) -> Bool {
  not evidence.counts_against(c) and any pass in evidence.passed {
    not evidence.counts_against(pass) and (pass == c or lends(evidence.links, pass, c))
  }
}

fn borrowers_on(links: Links, pass: Combination, axis: Axis) -> List<Combination> {
  claim every c: Combination {
    result.has(c)
      == (stands_in(links, axis, pass.part(axis), c.part(axis))
        and c == pass.with_part(axis, c.part(axis)))
  }

  covered = links.get((axis, pass.part(axis))) else return []
  covered.map(name => pass.with_part(axis, name))
}

fn borrowers(links: Links, pass: Combination) -> List<Combination> {
  claim every c: Combination { result.has(c) == lends(links, pass, c) }

  borrowers_on(links, pass, :host)
    + borrowers_on(links, pass, :guest)
    + borrowers_on(links, pass, :product)
}

pub data TooMany {}

pub spec fn supports_over(evidence: Evidence, limit: Int) -> Bool {
  any many: Set<Combination> {
    many.size > limit and every c in many { is_supported(evidence, c) }
  }
}

// Fails if there are more than `limit`, since a few stand-ins can multiply the passes.
pub fn supported(evidence: Evidence, limit: Size) -> Set<Combination> {
  claim fails == supports_over(evidence, limit)
  claim if succeeds {
    every c: Combination { result.has(c) == is_supported(evidence, c) }
  }

  var found = Set<Combination>()
  for pass in evidence.passed {
    invariant found.size <= limit
    invariant every c: Combination {
      found.has(c)
        == (not evidence.counts_against(c) and any done in evidence.passed {
          not _rest.has(done)
            and not evidence.counts_against(done)
            and (done == c or lends(evidence.links, done, c))
        })
    }

    if evidence.failed.has(pass) { continue }
    found.add(pass)

    // Many passes may lend to one combination, and asking whether it has failed is the slower test.
    others = borrowers(evidence.links, pass).filter(c => not found.has(c))
    found.extend(others.filter(c => not evidence.failed.has(c)))
    prove every c in found { is_supported(evidence, c) }
    if found.size > limit { fail TooMany {} }
  }

  prove every many: Set<Combination> {
    if every c in many { is_supported(evidence, c) } { many.size <= found.size }
  } by {
    pigeonhole(many.keys(), c => c, found.keys())
  }

  found
}

spec fn differences(a: Combination, b: Combination) -> Int {
  [a.host != b.host, a.guest != b.guest, a.product != b.product].count(differs => differs)
}

// The harms, said without the rule: whatever is declared, nothing that failed is supported, and
// nothing is supported that's more than one part away from a real pass.
pub proof fn support_is_never_far_from_a_pass(evidence: Evidence, c: Combination) {
  require is_supported(evidence, c)
  claim not evidence.counts_against(c)
  claim any pass: Combination {
    evidence.passed.has(pass) and not evidence.counts_against(pass) and differences(pass, c) <= 1
  }
}
