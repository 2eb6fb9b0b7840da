// What becomes of a product manager's approval of a draft. This is rule 5 of NOTES.md, and ties
// rules 1 to 4 to the edition that is saved.
import json { Json }
import ./catalog
import ./criteria
import ./draft { Draft }
import ./edition_aliases
import ./glossary { AliasSuccession }
import ./remarks { NewReason, Stamp }
import ./rows
import ./state { State }
import ./support
import ./withdrawals { Explanation, Mismatch, Succession }

// `draft` is the id of the draft that the manager has read.
pub data Approval is Json {
  draft: Text,
  withdrawals: List<Explanation> = [],
  alias_reason: NewReason? = none,
}

pub type Decision =
  | ready(Succession, AliasSuccession)
  | too_large
  | stale
  | unchanged
  | mismatch(Mismatch)
  | alias_reason_needed
  | alias_reason_unused

fn explanations_in(state: State, approval: Approval) -> List<Explanation> {
  claim succeeds == every given in approval.withdrawals { catalog.knows(state, given.selection) }
  claim if succeeds {
    result.size == approval.withdrawals.size and every i, given in approval.withdrawals {
      result[i].reason == given.reason
        and catalog.respells(state, given.selection, result[i].selection)
    }
  }

  approval.withdrawals.map(given => Explanation {
    ..given,
    selection: catalog.known_selection(state, given.selection),
  })
}

// It leads from this state's table to its approved combinations, just as the manager read them.
spec fn is_next_step(
  step: Succession,
  aliases: AliasSuccession,
  state: State,
  approval: Approval,
) -> Bool {
  step.before == state.editions.current_rows()
    and criteria.lists_approved(step.after, state)
    and edition_aliases.are_aliases_for(aliases.after, step.after, state)
    and draft.is_id_of(approval.draft, step.after, aliases.after, state)
}

fn decide(state: State, approval: Approval) -> Decision {
  claim if succeeds and result is :ready(step, aliases) {
    is_next_step(step, aliases, state, approval)
  }

  // An approval is refused only for cause, so one of the current draft is accepted if it changes
  // something and its explanations fit.
  claim if Draft(state) returns current and explanations_in(state, approval) returns explanations {
    before = state.editions.current_rows()
    published = state.editions.current_aliases()
    drops_any = not glossary.difference(published, current.aliases.after).is_empty()
    is_current = current.id() == approval.draft
    succeeds and match result {
      :too_large => false
      :stale => not is_current
      :unchanged => is_current
        and rows.say_the_same(current.rows, before)
        and current.aliases.after == published
      :mismatch(why) => not withdrawals.fit(explanations, before, current.rows)
        and why.is_true_of(explanations, before, current.rows)
      :alias_reason_needed => drops_any and approval.alias_reason is none
      :alias_reason_unused => not drops_any and approval.alias_reason is not none
      :ready(step, aliases) => (not rows.say_the_same(step.after, before)
          or aliases.after != published)
        and aliases.notice?.reason == approval.alias_reason
        and withdrawals.are_written_from(step.notices, explanations, before, step.after)
    }
  }

  current = Draft(state) catch support.TooMany(_) { return :too_large }
  if current.id() != approval.draft { return :stale }
  if current.changes.is_empty() and current.aliases.after == current.aliases.before {
    return :unchanged
  }

  explanations = explanations_in(state, approval)
  if approval.alias_reason is not none and current.aliases.dropped.is_empty() {
    return :alias_reason_unused
  }

  before = state.editions.current_rows()
  step = Succession(before, current.rows, explanations) catch e { return :mismatch(e) }
  aliases = AliasSuccession(current.aliases, approval.alias_reason) catch glossary.ReasonNeeded(_) {
    return :alias_reason_needed
  }

  :ready(step, aliases)
}

// A large draft takes too long to work out while other writers wait, so that's done beforehand.
pub type Prepared {
  approval: Approval,
  decision: Decision,
  revision: Int,
  basis: ProofOnly<State>,  // the state that it was worked out from
}
  claim @revision == @basis.revision
  claim if @decision is :ready(step, aliases) { is_next_step(step, aliases, @basis, @approval) }

pub fn Prepared.new(state: State, approval: Approval) -> Prepared {
  claim if decide(state, approval) returns decision { succeeds and result.decision == decision }
  claim if succeeds {
    result.approval == approval and identical(result.basis, state)
  }

  Prepared {
    approval,
    decision: decide(state, approval),
    revision: state.revision,
    basis: proof_only(state),
  }
}

// The change adds one edition, which has exactly what's approved and the right aliases, and doesn't
// alter what's approved. `comes_after` holds of any later state of the store that this was prepared
// from.
pub spec fn Prepared.vouches_for(self, before: State, after: State) -> Bool {
  after.editions.latest_number() == before.editions.latest_number() + 1
    and identical(after.results, before.results)
    and identical(after.stand_ins, before.stand_ins)
    and identical(after.exclusions, before.exclusions)
    and (if before.editions.is_unbroken() and before.editions.announces_drops() {
      after.editions.announces_drops()
    })
    and if before.comes_after(@basis) {
      criteria.lists_approved(after.editions.current_rows(), before)
        and edition_aliases.are_aliases_for(
          after.editions.current_aliases(),
          after.editions.current_rows(),
          before,
        )
        and after.editions.hides_no_version()
    }
}

// Saves the edition if the decision is `ready`. It decides again only if something has moved.
pub fn Prepared.carry_out(self, edit state: State, stamp: Stamp) -> Decision {
  // The edition has exactly what is approved at this moment. The condition holds of any later state
  // of the store that it was prepared from, as `State.comes_after` explains.
  claim if succeeds and result is :ready(_, _) and (old state).comes_after(@basis) {
    criteria.lists_approved(state.editions.current_rows(), old state)
      and edition_aliases.are_aliases_for(
        state.editions.current_aliases(),
        state.editions.current_rows(),
        old state,
      )
      and state.editions.hides_no_version()
      and draft.is_id_of(
        @approval.draft,
        state.editions.current_rows(),
        state.editions.current_aliases(),
        old state,
      )
  }

  claim if (old state).editions.is_unbroken() and (old state).editions.announces_drops() {
    state.editions.announces_drops()
  }

  // It's saved as it was decided, and a refusal saves nothing.
  claim if succeeds and result is :ready(step, aliases) {
    state.editions.latest_number() == (old state).editions.latest_number() + 1
      and state.editions.latest() is some(edition)
      and edition.rows == step.after
      and edition.notices == step.notices
      and edition.aliases == aliases.after
      and edition.alias_notice == aliases.notice
  } else {
    identical(state, old state)
  }

  claim if old state.revision == @revision {
    succeeds and result == @decision
  } else if decide(old state, @approval) returns decision {
    succeeds and result == decision
  }

  decision = if state.revision == @revision { @decision } else { decide(state, @approval) }
  prove if state.comes_after(@basis) and decision is :ready(step, aliases) {
    criteria.lists_approved(step.after, state)
      and edition_aliases.are_aliases_for(aliases.after, step.after, state)
      and draft.is_id_of(@approval.draft, step.after, aliases.after, state)
  } by {
    if state.revision == @revision {
      draft.same_revision_same_draft(@basis, state)
      edition_aliases.same_revision_same_aliases(@basis, state)
    }
  }

  if decision is :ready(step, aliases) {
    spec earlier = state
    state.editions.publish(step, aliases, stamp)
    proof edition_aliases.aliases_hide_no_version(earlier, state.editions)
  }

  decision
}
