// The catalog of quakes.
import calls
import fields
import time
import server/backend { Now, Staff, Tx, User }
import ../share/codes
import ./state { State, Viewer }

pub type Details = state.Details

pub data ListedQuake { key code: Text, details: Details, release: time.Date? }

pub ListedQuake is fields.Fields

export query list(user: User?, db: State, now: Now) -> List<ListedQuake> by anyone {
  db.catalog(Viewer(user, now))
    .map(((code, quake)) => ListedQuake { code, details: quake.details, release: quake.release })
}

export mutation add(_: Staff, edit db: State, edit tx: Tx, code: Text, details: Details) {
  parsed =
    codes.parse(code) else fail calls.invalid("Write a quake's code like S0173a.", field: "code")

  db.add_quake(tx, parsed, details)
}
