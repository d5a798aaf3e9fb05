// What the server saves, and the rules that every change has to follow. Rows are held in memory,
// and each change is synced to a log on disk before the reply is sent.
import server/members
import server/private_rows { Private }
import server/saved_state
import server/store
import ./family { Family }

pub data FamilyIndexes { member: store.Index<Text> }

pub FamilyIndexes is store.Indexes<Text, Private<Family>> {
  fn add_keys(edit self, _id: Text, stored: Private<Family>) {
    // The keys are unique, so nobody is in two families.
    for id in stored.read_for_index(@member).member_ids() { @member.add_unique(id) }
  }
}

// Every row is private, and its owner is its family's id. access.stet says who may look inside.
pub type State {
  pub families: store.Table<Text, Private<Family>, store.InMemory, FamilyIndexes> = store.Table(),
}

pub State is store.Tables

pub const database = saved_state.Database<State>.new()

// Grown-ups sign in with an email address, which `account.join` confirms. Children have a Username.
pub const store_options: saved_state.Options = saved_state.Options {
  members: members.Options { token_transport: :cookie, names: :custom },
}

pub State is saved_state.Stored {
  keeps_members = true
  keeps_jobs = true

  // This runs after every change, whichever mutation made it. If a rule is broken, nothing is
  // saved.
  fn rules(before: State, after: State, edit tx: saved_state.Tx) {
    State { families } = after

    is_by_parent = families.all_changes(before.families, (id, old_row, _) => {
      stored = old_row else return true
      stored.read(private_rows.read_as(id))?.role_of(tx.user_id) == :parent
    })

    tx.guard_rule("only a parent changes their family", is_by_parent)
  }
}
