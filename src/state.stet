// The stored data, and the rules that every change to it has to follow.
import server/saved_state { Tx }
import server/store

pub type Name = Text
  where not it.is_blank() and it.char_count() <= 120, "must have 1 to 120 characters"

pub data Orchestra { name: Name, founder_id: Text }

pub data OrchestraIndexes { founder: store.Index<Text> }

pub OrchestraIndexes is store.Indexes<Text, Orchestra> {
  fn add_keys(edit self, _id: Text, orchestra: Orchestra) { @founder.add(orchestra.founder_id) }
}

pub type State {
  orchestras: store.Table<Text, Orchestra, store.InMemory, OrchestraIndexes> = store.Table(),
}

pub State is store.Tables

pub const database = saved_state.Database<State>.new()

pub State is saved_state.Stored {
  keeps_members = true

  fn rules(before: State, after: State, edit tx: Tx) {
    // A new table won't compile until it's listed here.
    State { orchestras } = after

    few_orchestras = orchestras.all_new_values(
      before.orchestras,
      orchestra => orchestra.founder_id,
      id => orchestras.count_by(it => it.founder, id) <= 10,
    )
    tx.guard_rule("orchestra quota", few_orchestras, message: "You can found up to 10 orchestras.")
  }
}

// Returns the new orchestra's id.
pub fn State.found_orchestra(edit self, edit tx: Tx, name: Name) -> Text {
  id = tx.new_id()
  @orchestras.insert(id, Orchestra { name, founder_id: tx.user_id })
  id
}
