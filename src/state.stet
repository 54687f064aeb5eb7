// The stored data, and the rules that every change to it has to follow.
import unicode
import server/saved_state { Tx }
import server/store
import ./names { Name }

// The library's role for the federation's clerk, who keeps the register.
pub const clerk_role = 1

pub data Association { name: Name }

pub data AssociationIndexes { name: store.Index<Text> }

pub AssociationIndexes is store.Indexes<Text, Association> {
  fn add_keys(edit self, _id: Text, association: Association) {
    @name.add_unique(unicode.name_key(association.name))
  }
}

pub type State {
  pub associations: store.Table<Text, Association, store.InMemory, AssociationIndexes> =
    store.Table(),
}

pub State is store.Tables

pub const database = saved_state.Database<State>.new()

pub State is saved_state.Stored {
  keeps_members = true

  // This runs after every change, whichever handler made it. If a rule is broken, nothing is saved.
  fn rules(before: State, after: State, edit tx: Tx) {
    // A new table won't compile until it's listed here.
    State { associations } = after
    is_clerk = tx.role >= clerk_role

    by_clerk = associations.all_changes(before.associations, (_, _, _) => is_clerk)
    tx.guard_rule("only the clerk keeps the register", by_clerk)

    // A request may go over a quota. With a message, that gets 409 and not 500.
    tx.guard_rule(
      "the associations' quota",
      associations.size() <= 1_000,
      message: "The register holds at most 1,000 associations.",
    )
  }
}
