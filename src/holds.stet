// How much discussion each unreleased quake is holding back.
import fields
import time
import server/backend { Now, Staff, User }
import ../share/codes { Code }
import ../share/opening { Opening }
import ./state { Readable, State, Viewer }

// `posts` counts those that wait for the quake. `tagged` of them have it as a tag of their own, and
// `alone` of them wait for nothing else. `figures` counts those in all of them. `summary` is none
// if it isn't in the catalog yet.
pub data Hold {
  key code: Code,
  summary: Text?,
  release: time.Date?,
  posts: Int = 0,
  figures: Int = 0,
  tagged: Int = 0,
  alone: Int = 0,
  topics: Int = 0,
}

pub Hold is fields.Fields

// The posts that open together.
pub data Wave { opening: Opening, posts: Int }

// A post may wait for several quakes, so the holds can add up to more than `held`. The waves don't.
pub data Overview { public: Int, held: Int, holds: List<Hold>, waves: List<Wave> }

export query overview(staff: Staff, db: State, now: Now) -> Overview {
  overview_for(db, Viewer(User.of_staff(staff), now))
}

pub fn overview_for(db: State, viewer: Viewer) -> Overview {
  var held = db.all_posts(viewer)
  total = held.size
  held.retain(found => not found.opening.has_come(viewer.today))

  Overview {
    public: total - held.size,
    held: held.size,
    holds: holds_of(db, viewer, held),
    waves: waves_of(held),
  }
}

// This includes a quake that posts name but the catalog lacks, since that holds them back too.
fn unreleased_codes(db: State, viewer: Viewer, held: [Readable]) -> List<Code> {
  known = db.catalog(viewer).map(entry => copy entry.0) + held.flat_map(found => found.post.tags)
  codes.distinct(known)
    .filter(code => not opening.is_released(db.release(viewer, code), viewer.today))
}

fn holds_of(db: State, viewer: Viewer, held: [Readable]) -> List<Hold> {
  var holds = Map<Code, Hold>(), counted_topics = Set<(Code, Text)>()
  for code in unreleased_codes(db, viewer, held) {
    quake = db.quake(viewer, code)
    holds[code] = Hold { code, summary: quake?.details.summary, release: quake?.release }
  }

  for found in held {
    awaited = found.waits_for.filter(code => holds.has(code))
    (own, figures) = (Set.of(found.post.tags), db.figure_count(viewer, found.id))
    for code in awaited {
      edit hold = holds[code]
      hold.posts += 1
      hold.figures += figures
      if own.has(code) { hold.tagged += 1 }
      if awaited.size == 1 { hold.alone += 1 }
      if counted_topics.put((copy code, copy found.post.topic_id)) { hold.topics += 1 }
    }
  }

  holds.values()
}

fn waves_of(held: [Readable]) -> List<Wave> {
  var counts = Map<Opening, Int>()
  for found in held { counts.get_or_insert(found.opening, 0) += 1 }
  counts
    .map((opens, posts) => Wave { opening: opens, posts })
    .sorted_by(wave => wave.opening.order())
}
