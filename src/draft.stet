// The draft is the table that the stored evidence would give now. It's worked out when it's asked
// for, and never saved, so it can't be out of date.
part proofs/draft

import codec
import json
import sha256
import ./changes { Changes }
import ./combination { Axis, Combination }
import ./criteria {
  has_evidence, has_failure, has_result, has_too_many, is_approved, is_declared, is_excluded,
  lists_approved, may_lend,
}
import ./edition_aliases
import ./gathering
import ./glossary { Alias, AliasUpdate }
import ./names { Name }
import ./rows { Row }
import ./spellings { KeyCache }
import ./state { Outcome, State }
import ./support

const max_supported = 200_000

pub type Draft {
  pub readonly rows: List<Row>,
  pub readonly aliases: AliasUpdate,
  pub readonly changes: Changes,
  follows: Int,  // the number of the latest edition
}

pub fn Draft.new(state: State) -> Draft {
  claim fails == has_too_many(state)
  claim if succeeds { result.follows == state.editions.latest_number() }
  claim if succeeds {
    lists_approved(result.rows, state) and result.changes.are_right_for(state)
  }

  claim if succeeds {
    result.aliases.before == state.editions.current_aliases()
      and edition_aliases.are_aliases_for(result.aliases.after, result.rows, state)
  }

  claim if succeeds {
    result.changes.is_empty() == rows.say_the_same(result.rows, state.editions.current_rows())
  }

  cache = KeyCache(state.versions.all().values())
  evidence = gathering.evidence_in(state, cache)

  prove every pass: Combination, c: Combination {
    support.lends(evidence.links, pass, c) == may_lend(state, pass, c)
  }

  prove every c: Combination { support.is_supported(evidence, c) == has_evidence(state, c) }
  supported = support.supported(evidence, max_supported)
  approved = gathering.not_excluded(supported, state, cache)
  table = rows.condense(approved)
  carried = edition_aliases.aliases_for(table, state)
  Draft {
    rows: table,
    aliases: AliasUpdate(state.editions.current_aliases(), carried),
    changes: Changes(state, evidence, supported, approved),
    follows: state.editions.latest_number(),
  }
}

// It changes just when what a manager reads does, or the edition that it would replace. So a result
// that alters nothing doesn't make them read the draft again.
pub fn id_of(follows: Int, table: List<Row>, aliases: List<Alias>, changes: Changes) -> Text {
  Changes { tested, borrowed, failed, excluded, without_evidence } = changes
  labels = [tested, borrowed, failed, excluded, without_evidence].map(found => {
    found.map(c => (c.host, c.guest, c.product)).sorted()
  })

  contents = "{follows} {json.encode(table)}{json.encode(aliases)}{json.encode(labels)}"
  codec.hex(sha256.sha256(contents))
}

pub fn Draft.id(self) -> Text { id_of(@follows, @rows, @aliases.after, @changes) }

// The id is that of these rows and aliases, with the labels that they have in this state.
pub spec fn is_id_of(id: Text, table: List<Row>, aliases: List<Alias>, state: State) -> Bool {
  any changes: Changes {
    changes.are_right_for(state)
      and id_of(state.editions.latest_number(), table, aliases, changes) == id
  }
}
