// When a post becomes public.
import time

// `at_once` is for a post that has no quake to wait for. `undated` is for one that waits for a
// quake with no release date, so it's later than any date.
pub type Opening = at_once | on(time.Date) | undated

pub fn of_release(release: time.Date?) -> Opening {
  match release {
    some(day) => :on(day)
    none => :undated
  }
}

// A date has come from its first moment, in UTC.
pub table Opening.has_come(self, today: time.Date) -> Bool {
  :at_once | _ => true
  :on(day) | _ => day <= today
  :undated | _ => false
}

// Whether a quake with this date is released. One with no date isn't.
pub fn is_released(release: time.Date?, today: time.Date) -> Bool {
  of_release(release).has_come(today)
}

// Sorts openings from the earliest to the latest.
pub fn Opening.order(self) -> (Int, Int) {
  match self {
    :at_once => (0, 0)
    :on(day) => (1, day.day_number())
    :undated => (2, 0)
  }
}

fn later(first: Opening, second: Opening) -> Opening {
  match (first, second) {
    (:undated, _) | (_, :at_once) => first
    (:at_once, _) | (_, :undated) => second
    (:on(a), :on(b)) => if a < b { second } else { first }
  }
}

// The opening of a post that waits for quakes with these release dates.
pub fn after_all(releases: [time.Date?]) -> Opening {
  claim match result {
    :at_once => releases.is_empty()
    :undated => releases.has(none)
    :on(latest) => releases.has(latest)
      and every release in releases { release is some(day) and day <= latest }
  }

  var latest = Opening.at_once
  for release in releases { latest = later(latest, of_release(release)) }
  latest
}
