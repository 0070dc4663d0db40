// The catalog of quakes.
import calls
import fields
import time
import server/backend { Now, Staff, Tx, User }
import ../share/codes { Code }
import ./state { State, Viewer }

pub type Details = state.Details

pub data ListedQuake { key code: Code, details: Details, release: time.Date? }

pub ListedQuake is fields.Fields

// A quake as a post shows it. `release` is none if it has no date, or isn't in the catalog yet.
pub data Tag { key code: Code, release: time.Date? }

pub fn tags(db: State, viewer: Viewer, tagged: [Code]) -> List<Tag> {
  tagged.map(code => Tag { code, release: db.quake(viewer, code)?.release })
}

export query list(user: User?, db: State, now: Now) -> List<ListedQuake> by anyone {
  db.catalog(Viewer(user, now))
    .map(((code, quake)) => ListedQuake { code, details: quake.details, release: quake.release })
}

export mutation add(_: Staff, edit db: State, edit tx: Tx, code: Text, details: Details) {
  parsed =
    codes.parse(code) else fail calls.invalid("Write a quake's code like S0173a.", field: "code")

  db.add_quake(tx, parsed, details)
}
