// The small marks that say whether a post or a quake is public, and if not, when it will be.
import icons { Icon }
import locale
import time
import ../../share/codes
import ../../share/opening { Opening }
import ../../src/quakes { Tag }

pub fn post_count(count: Int) -> Text { count.with_noun("post", "posts") }

pub fn figure_count(count: Int) -> Text { count.with_noun("figure", "figures") }

pub fn tally(posts: Int, held: Int) -> Text {
  if held == 0 { post_count(posts) } else { "{post_count(posts)}, {held} held back" }
}

pub view OpeningBadge(opens: Opening, today: time.Date) {
  if opens.has_come(today) {
    <span class="badge success opening"><Icon name={icons.globe}/>"Public"</span>
  } else {
    <span class="badge warning opening">
      <Icon name={icons.lock}/>
      if opens is :on(day) { "Opens {locale.date(day)}" } else { "Held, no date yet" }
    </span>
  }
}

pub fn date_text(release: time.Date?) -> Text {
  release.map(day => locale.date(day)) else "No date yet"
}

// A quake's date. It's amber until the day comes.
pub view ReleaseBadge(release: time.Date?, today: time.Date) {
  live has_come = opening.is_released(release, today)

  <span class="badge" class.success={@has_come} class.warning={not @has_come}>
    <Icon name={if @has_come { icons.globe } else { icons.lock }}/>
    {date_text(release)}
  </span>
}

pub view QuakeChip(tag: Tag, today: time.Date) {
  live is_held = not opening.is_released(tag.release, today)

  <a class="badge quake-chip" class.warning={@is_held} href="/quakes/{tag.code}">
    <span class="quake-code">{tag.code}</span>
    if @is_held {
      <small>
        if tag.release is some(day) { " · {locale.date(day)}" } else { " · no date" }
      </small>
    }
  </a>
}

// A text as it was typed, with each mention as a link to its quake.
pub view LinkedText(text: Str) {
  for i, piece in codes.pieces(text) key i {
    match piece {
      :words(words) => "{words}"
      :mention(code, typed) => <a class="quake-code" href="/quakes/{code}">{typed}</a>
    }
  }
}
