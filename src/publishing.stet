// The routes by which staff see the draft, and a product manager publishes it.
import error
import json { Json }
import server/http { Created, Reply, Request, Response, SignedIn }
import server/verbs { Verbs }
import ./access
import ./approval { Approval, Prepared }
import ./changes { Changes }
import ./combination { Combination }
import ./criteria
import ./draft { Draft }
import ./glossary { Alias }
import ./remarks { Stamp }
import ./rows { Row, in_rows }
import ./state { database, State }
import ./support
import ./withdrawals { Notice }

pub fn add_routes(edit router: http.Router<Text>) {
  // The largest drafts need these, when their combinations hardly group at all.
  router.with(http.Options { memory: 2 << 30, cpu: 2s, time_limit: 120s, slow: :finish }, group => {
    group.read("GET /draft", show_draft)
    group.write("POST /editions", publish)
  })
}

fn too_large() -> error.Error {
  error.conflict(
    "over 200,000 combinations have evidence, so revoke stand-ins or retract results",
    code: "too_many_combinations",
  )
}

data Published is Json { edition: Int, published: Stamp }
data Additions is Json { tested: List<Row>, borrowed: List<Row> }
data Withdrawals is Json { failed: List<Row>, excluded: List<Row>, without_evidence: List<Row> }
data AliasChanges is Json { added: List<Alias>, dropped: List<Alias> }

data DraftView {
  id: Text,
  follows: Published?,
  rows: List<Row>,
  added: Additions,
  withdrawn: Withdrawals,
  aliases: AliasChanges,
}

DraftView is Json { writes_null = true }

spec fn DraftView.shows(self, changes: Changes) -> Bool {
  every c: Combination {
    in_rows(@added.tested, c) == changes.tested.has(c)
      and in_rows(@added.borrowed, c) == changes.borrowed.has(c)
      and in_rows(@withdrawn.failed, c) == changes.failed.has(c)
      and in_rows(@withdrawn.excluded, c) == changes.excluded.has(c)
      and in_rows(@withdrawn.without_evidence, c) == changes.without_evidence.has(c)
  }
}

fn show_draft(caller: SignedIn<Text>, request: Request) -> DraftView {
  database.read(request, state => {
    access.permit(state, caller.id, :see_evidence)
    view_draft(state)
  })
}

fn view_draft(state: State) -> DraftView {
  claim fails == criteria.has_too_many(state)
  claim if Draft(state) returns current {
    succeeds
      and result.id == current.id()
      and result.id == draft.id_of(
        state.editions.latest_number(),
        result.rows,
        current.aliases.after,
        current.changes,
      )
      and current.changes.are_right_for(state)
      and result.shows(current.changes)
  }

  claim if succeeds { criteria.lists_approved(result.rows, state) }

  current = Draft(state) catch support.TooMany(_) { fail too_large() }
  added = Additions {
    tested: rows.condense(current.changes.tested),
    borrowed: rows.condense(current.changes.borrowed),
  }

  withdrawn = Withdrawals {
    failed: rows.condense(current.changes.failed),
    excluded: rows.condense(current.changes.excluded),
    without_evidence: rows.condense(current.changes.without_evidence),
  }

  follows = state.editions.latest().map(latest => Published {
    edition: state.editions.latest_number(),
    published: latest.published,
  })

  aliases = AliasChanges { added: current.aliases.added(), dropped: current.aliases.dropped }
  DraftView { id: current.id(), follows, rows: current.rows, added, withdrawn, aliases }
}

data NewEdition is Json { edition: Int, rows: List<Row>, withdrawals: List<Notice> }

// Refusals wait for the change, so that a request that repeats an idempotency key gets its first
// answer, and not "stale".
fn publish(caller: SignedIn<Text>, request: Request, approval: Approval) -> Response {
  prepared = database.read(request, state => {
    access.permit(state, caller.id, :approve)
    Prepared(state, approval)
  })

  database.write(request, caller, (state, tx) => {
    access.permit(state, tx.user_id, :approve)
    match prepared.carry_out(edit state, access.stamp(tx)) {
      :ready(succession, _) => {
        edition = state.editions.latest_number()
        Created(NewEdition { edition, rows: succession.after, withdrawals: succession.notices })
          .respond()
      }
      :too_large => fail too_large()
      :stale => fail error.conflict("the draft has changed, so read it again", code: "stale_draft")
      :unchanged => fail error.conflict("the draft is the same as the table", code: "no_changes")
      :mismatch(:unused(position)) => fail error.with_field(
        error.conflict("that explains no withdrawal", code: "unused_notice"),
        "withdrawals[{position}]",
      )
      :mismatch(:unexplained(unexplained)) =>
        http.json(409, json.encode(Unexplained { unexplained }))
      :alias_reason_unused => fail error.with_field(
        error.conflict("no alias would be dropped", code: "unused_notice"),
        "alias_reason",
      )
      :alias_reason_needed => {
        message = "the draft drops aliases, so give an alias_reason"
        http.json(409, json.encode(Unexplained { message, unexplained: [] }))
      }
    }
  }) catch error.Error { status: 413, .. } {
    fail error.conflict(
      "the edition is over 64 MiB, so exclude what it adds, and publish its withdrawals first",
      code: "edition_too_large",
    )
  }
}

data Unexplained is Json {
  error: Text = "notice_needed",
  message: Text = "these combinations would be withdrawn without a notice",
  unexplained: List<Row>,
}
