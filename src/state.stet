// The stored data, and the rules that it follows.
import server/private_rows { Private }
import server/saved_state { Tx }
import server/store

// What a club calls itself, or something that it uploads.
pub type Name = Text where not it.is_blank() and it.size <= 200, "must be 1 to 200 bytes of text"

pub data Club { name: Name }

// A `Private` row belongs to its club, and can only be read through access.stet.
pub type State { pub clubs: store.Table<Text, Private<Club>> = store.Table() }
pub State is store.Tables

pub const database = saved_state.Database<State>.new()

pub State is saved_state.Stored {
  keeps_members = true

  // This runs after every change. If a rule is broken, nothing is saved.
  fn rules(before: State, after: State, edit tx: Tx) {
    State { clubs } = after  // A new table won't compile until it's listed here.

    tx.guard_rule("a club is never replaced", clubs.all_old_rows(before.clubs, _ => false))
  }
}
