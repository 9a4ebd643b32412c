// The stored data, and the rules that every change to it has to pass.
import server/saved_state { Tx }
import server/store
import ./cielab { Reading }
import ./roles { Role }

pub type Name = Text
  where 1 <= it.char_count() <= 100 and not it.is_blank(),
    "must be 1 to 100 characters, and not blank"

pub data Color { name: Name, standard: Reading }

pub type State { pub colors: store.Table<Text, Color> = store.Table() }
pub State is store.Tables

pub const database = saved_state.Database<State>.new()

pub State is saved_state.Stored {
  keeps_members = true

  fn rules(before: State, after: State, edit tx: Tx) {
    State { colors } = after  // A new table won't compile until it's listed here.
    by_lab = tx.role >= Role.lab.rank

    colors_are_fixed = colors.all_changes(before.colors, (_, was, _) => by_lab and was is none)
    tx.guard_rule("only the lab adds a color, and its standard never changes", colors_are_fixed)
  }
}
