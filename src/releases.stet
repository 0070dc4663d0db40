// Setting release dates. A mistake here can publish a discussion, so the data manager is first
// shown what a change would do, and it's saved only if that's still true.
import calls { Seen }
import time
import server/backend { Now, Staff, Tx, User }
import ../share/codes { Code }
import ../share/opening { Opening }
import ./quakes { Tag }
import ./state { Readable, State, Viewer }

// A change of some quakes' date to `to`, and how many posts it would open today, hide again, or
// move to another public date with no change today. `quakes` has their dates as they are now.
// Figures open and hide with their posts.
pub data Plan {
  quakes: List<Tag>,
  to: time.Date?,
  releases_now: Bool,
  opened: Int = 0,
  hidden: Int = 0,
  moved: Int = 0,
  opened_figures: Int = 0,
  hidden_figures: Int = 0,
}

export query plan(staff: Staff, db: State, now: Now, chosen: List<Code>, to: time.Date?) -> Plan {
  plan_for(db, Viewer(User.of_staff(staff), now), chosen, to)
}

export mutation set_dates(staff: Staff, edit db: State, edit tx: Tx, seen: Seen<Plan>) {
  chosen = seen.value.quakes.map(tag => copy tag.code)
  seen.check_unchanged(
    plan_for(db, Viewer(User.of_staff(staff), tx.now), chosen, seen.value.to),
    message: "A date or a post has changed meanwhile, so nothing was saved. Check the effect again.",
  )

  db.set_releases(tx, chosen, seen.value.to)
}

pub fn plan_for(db: State, viewer: Viewer, chosen: [Code], to: time.Date?) -> Plan {
  var proposed = Plan {
    quakes: quakes.tags(db, viewer, codes.distinct(chosen)),
    to,
    releases_now: opening.is_released(to, viewer.today),
  }

  moving = Set.of(chosen)
  for found in db.all_posts(viewer) {
    tags = quakes.tags(db, viewer, found.waits_for)
    after = opening.after_all(tags.map(tag => if moving.has(tag.code) { to } else { tag.release }))
    proposed.count(db, viewer, found, after)
  }

  proposed
}

fn Plan.count(edit self, db: State, viewer: Viewer, found: Readable, after: Opening) {
  match (found.opening.has_come(viewer.today), after.has_come(viewer.today)) {
    (false, true) => {
      @opened += 1
      @opened_figures += db.figure_count(viewer, found.id)
    }
    (true, false) => {
      @hidden += 1
      @hidden_figures += db.figure_count(viewer, found.id)
    }
    else => if found.opening != after { @moved += 1 }
  }
}
