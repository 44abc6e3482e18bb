// What the server saves. Rows are held in memory, and each change is synced to a log on disk before
// the reply is sent. access.stet says who may see them, and rules.stet how they may change.
part access
part rules

import calls
import server/backend { User }
import server/members
import server/saved_state
import server/store
import ./roles { Role }
import ./rows { Lab, Seat, SeatIndexes, UserName }

// Apart from `names`, the tables are private, so a query can only get rows from access.stet.
pub type State {
  // By user id. Show these to others, and not email addresses.
  pub names: store.Table<Text, UserName> = store.Table(),
  labs: store.Table<Text, Lab> = store.Table(),                                 // by id
  seats: store.Table<Text, Seat, store.InMemory, SeatIndexes> = store.Table(),  // by user id
}

pub State is store.Tables

pub const database = saved_state.Database<State>.new()

// Users sign in with an email address that they've shown is theirs. Their session is in a cookie.
pub const store_options: saved_state.Options = saved_state.Options {
  members: members.Options {
    token_transport: :cookie,
    names: :confirmed_emails,
    top_role: Role.admin.rank(),  // So that an admin who leaves can be removed by another.
  },
}

// ## Changing rows
// These test nothing themselves, since every change has to pass the rules.

pub fn State.add_lab(edit self, id: Str, take lab: Lab) { @labs.insert(id, lab) }
pub fn State.put_seat(edit self, user_id: Str, take seat: Seat) { @seats.put(user_id, seat) }
