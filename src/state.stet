// The stored data, and the rules that every change to it has to pass.
import json { Json }
import server/saved_state { Tx }
import server/store
import ./combination { Axis }
import ./names { Name }

// A job at the company. One person may have several, and none includes another.
pub type Role = tester | engineer | manager
pub Role is Json

// The account library's own rank for whoever manages accounts. It brings no Role with it.
pub const admin_rank = 1

const max_versions = 2_000  // on each axis

pub type State {
  pub roles: store.Table<Text, List<Role>> = store.Table(),       // by member
  pub versions: store.Table<(Text, Text), Name> = store.Table(),  // by axis and `names.key_of`
}

pub State is store.Tables

pub fn State.roles_of(self, member: Str) -> List<Role> { @roles.get(member) else [] }

pub const database = saved_state.Database<State>.new()

pub State is saved_state.Stored {
  keeps_members = true

  // The routes make their own refusals. These are for the day that one has a bug.
  fn rules(before: State, after: State, edit tx: Tx) {
    // A new table won't compile until it's listed here.
    State { roles, versions } = after

    by_admin = roles.all_changes(before.roles, (_, _, _) => tx.role >= admin_rank)
    tx.guard_rule("only an admin changes roles", by_admin)

    is_engineer = before.roles_of(tx.user_id).has(:engineer)
    only_added = versions.all_changes(before.versions, (_, was, _) => is_engineer and was is none)
    tx.guard_rule("only an engineer adds a version, and it never changes", only_added)

    // Quotas. A request may break these, and gets 409 with the message.
    tx.guard_rule(
      "the quota of versions",
      Axis.all.all(axis => versions.count_under(axis.name) <= max_versions),
      message: "There can be at most 2,000 hosts, 2,000 guests and 2,000 product versions.",
    )
  }
}
