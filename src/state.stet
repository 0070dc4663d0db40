// What the server saves. The tables that hold the team's secrets are private to this module, whose
// parts each have one job:
// - access.stet says who may see what, and is the only way to read those tables.
// - changes.stet says who may change what, and is the only way to write them.
// - rules.stet has the rules that every change has to follow.
part access
part changes
part rules

import calls
import time
import server/backend { User }
import server/members
import server/saved_state { Tx }
import server/store
import ../share/codes { Code }
import ../share/roles { Role }

// A form shows the message that follows each `where`.
pub type UserName = Text
  where not it.is_blank() and it.char_count() <= 100, "Enter a name of up to 100 characters."

pub type Magnitude = Decimal(1) where -5 <= it <= 12, "Enter a magnitude from -5 to 12, like 3.7."
pub type Summary = Text where it.char_count() <= 200, "Keep the summary to 200 characters."

pub data Details { recorded_on: time.Date, magnitude: Magnitude?, summary: Summary }

// `release` is none until the data manager has set a date.
pub data Quake { details: Details, release: time.Date? = none }

pub type State {
  pub names: store.Table<Text, UserName> = store.Table(),  // by user id
  quakes: store.Table<Text, Quake> = store.Table(),        // by code
}

pub State is store.Tables

pub const database = saved_state.Database<State>.new()

// Users sign in with an email address that they've shown is theirs. Their session is in a cookie.
pub const store_options: saved_state.Options = saved_state.Options {
  members: members.Options {
    token_transport: :cookie,
    names: :confirmed_emails,
    top_role: Role.admin.rank(),  // So that an admin who leaves can be removed by another.
  },
}
