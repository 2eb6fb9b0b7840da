// Why a draft that was worked out earlier can be published, if the revision hasn't moved since.
part of draft

pub proof fn same_revision_same_draft(earlier: State, later: State) {
  require later.comes_after(earlier) and later.revision == earlier.revision
  claim every c: Combination { is_approved(later, c) == is_approved(earlier, c) }
  claim every changes: Changes {
    if changes.are_right_for(earlier) { changes.are_right_for(later) }
  }

  prove every c: Combination, outcome: Outcome {
    has_result(later, c, outcome) == has_result(earlier, c, outcome)
  }

  prove every axis: Axis, tested: Name, covers: Name {
    is_declared(later, axis, tested, covers) == is_declared(earlier, axis, tested, covers)
  }

  prove every id, exclusion in later.exclusions.contents() {
    earlier.exclusions.contents().get(id) == exclusion
  }

  prove every id, exclusion in earlier.exclusions.contents() {
    later.exclusions.contents().get(id) == exclusion
  }

  prove every c: Combination { is_excluded(later, c) == is_excluded(earlier, c) }

  prove every c: Combination { has_failure(later, c) == has_failure(earlier, c) }
  prove every c: Combination { has_evidence(later, c) == has_evidence(earlier, c) }
  prove later.editions.current_rows() == earlier.editions.current_rows()
}
