// The catalog of quakes.
part privacy/quakes

import calls { Edit }
import fields
import time
import server/backend { Now, Staff, Tx, User }
import ../share/codes { Code }
import ./account
import ./privacy/outcomes
import ./state { State, Viewer }

pub type Details = state.Details

pub data ListedQuake { key code: Code, details: Details, release: time.Date? }

pub ListedQuake is fields.Fields

// A quake as a post shows it. `release` is none if it has no date, or isn't in the catalog yet.
pub data Tag { key code: Code, release: time.Date? }

pub fn tags(db: State, viewer: Viewer, tagged: [Code]) -> List<Tag> {
  tagged.map(code => Tag { code, release: db.release(viewer, code) })
}

export query list(user: User?, db: State, now: Now) -> List<ListedQuake> by anyone {
  db.catalog(Viewer(user, now))
    .map(((code, quake)) => ListedQuake { code, details: quake.details, release: quake.release })
}

pub data ShownChange { from: time.Date?, to: time.Date?, manager: Text, made_at: Moment }

// `details` is none for a quake that isn't in the catalog, which the team may be discussing
// already.
pub data QuakePage { details: Details?, release: time.Date?, history: List<ShownChange> }

export query get(user: User?, db: State, now: Now, code: Code) -> QuakePage by anyone {
  viewer = Viewer(user, now)
  quake = db.quake(viewer, code)
  if quake is none and not viewer.is_team {
    fail calls.not_found("No released quake has that code.")
  }

  history = db.date_history(viewer, code).map(change => ShownChange {
    from: change.from,
    to: change.to,
    manager: account.name_of(db, change.manager_id),
    made_at: change.made_at,
  })

  QuakePage { details: quake?.details, release: quake?.release, history }
}

export mutation add(_: Staff, edit db: State, edit tx: Tx, code: Text, details: Details) {
  parsed =
    codes.parse(code) else fail calls.invalid("Write a quake's code like S0173a.", field: "code")

  db.add_quake(tx, parsed, details)
}

export mutation amend(
  _: Staff,
  edit db: State,
  edit tx: Tx,
  code: Code,
  change: Edit<Details>,
) -> Details {
  db.amend_quake(tx, code, change)
}

export mutation remove(_: Staff, edit db: State, edit tx: Tx, code: Code) {
  db.remove_quake(tx, code)
}
