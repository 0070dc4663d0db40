// Tells someone when a post would open, and why, before they save it.
import calls
import drafts
import icons { Icon }
import locale
import page { Storage }
import time
import widgets/dialog
import ../../share/codes { Code }
import ../../share/opening
import ../../src/posts { Forecast }
import ../../src/quakes { Tag }

// `forecast` is none while the server is being asked.
pub view ForecastPanel(forecast: Forecast?, today: time.Date) {
  live is_open = forecast?.opening.has_come(today)

  <div
    class="forecast"
    class.is-open={@is_open == true}
    class.is-held={@is_open == false}
    role="status"
  >
    if forecast is some(known) {
      <Icon name={if @is_open == true { icons.globe } else { icons.lock }}/>
      <div>
        <p><strong>{headline(known, today)}</strong></p>
        <p>{reason(known, today)}</p>
        if not known.own.is_empty() {
          <small class="muted">
            "Tagged with {locale.list(known.own.map(tag => "{tag.code}"))}"
          </small>
        }
      </div>
    } else {
      <p class="muted">"Working out when this would open…"</p>
    }
  </div>
}

fn headline(forecast: Forecast, today: time.Date) -> Text {
  match forecast.opening {
    :on(day) if day > today =>
      "Opens to visitors on {locale.date(day)}, {locale.relative_date(day, today)}"
    :undated => "Held for the team, with no date yet"
    else => "Public at once"
  }
}

// Names the quakes that decide the date, which are those that are released last.
fn reason(forecast: Forecast, today: time.Date) -> Text {
  if forecast.opening is :at_once { return "No quake is tagged here or in a post above." }
  if forecast.opening.has_come(today) {
    return "Every quake that's tagged here or in a post above is released."
  }

  own = deciding(forecast, forecast.own).map(code => "{code}")
  inherited = deciding(forecast, forecast.inherited).map(code => "{code} (from a post above)")
  "It waits for {locale.list(own + inherited)}."
}

fn deciding(forecast: Forecast, tags: [Tag]) -> List<Code> {
  tags.filter(tag => opening.of_release(tag.release) == forecast.opening).map(tag => copy tag.code)
}

// Remembers each quake from above that a form's forecast has named, since its author may have
// written on the strength of that. They're stored beside the form's draft, to come back with it.
pub helper relying_on(name: Text, forecast: Forecast?, today: time.Date) {
  live has_draft = drafts.exists(name)
  var shown = if drafts.exists(name) { stored_for(name) } else { List<Code>() }

  task remember {
    restart on forecast

    if forecast is some(known) and not known.opening.has_come(today) {
      @shown = codes.distinct(@shown + deciding(known, known.inherited))
    }
  }

  task store {
    restart on @shown, @has_draft

    _ = Storage.set(:unsent, "above {name}", if @has_draft { some(@shown.join(" ")) } else { none })
  }

  // Fails if the post no longer waits for one of them, but only once for each.
  pub fn check_none_lost(now: Forecast) {
    lost = codes.without(@shown, (now.own + now.inherited).map(tag => copy tag.code))
    if lost.is_empty() { return }

    @shown = codes.without(@shown, lost)
    fail calls.invalid(
      "A tag above has just changed, so nothing was saved. This reply no longer waits for {locale.list(lost.map(code => "{code}"))}, and would open {when(now, today)}. Tag it yourself if it should wait, or press again to go ahead."
    )
  }
}

fn stored_for(name: Str) -> List<Code> {
  codes.mentioned_in(Storage.get(:unsent, "above {name}") else "")
}

// The second half of a double click would go ahead before anyone had read why the first was
// stopped.
pub view SaveButton(forecast: Forecast?, children: view()) {
  <button
    class="primary"
    disabled={forecast is none}
    on.click={if event.click_count > 1 { event.prevent_default() }}
  >
    children()
  </button>
}

fn when(forecast: Forecast, today: time.Date) -> Text {
  match forecast.opening {
    :on(day) if day > today => "on {locale.date(day)}"
    :undated => "on a date that isn't set yet"
    else => "at once"
  }
}

// What visitors have read can't be taken back, so the person has to agree to anything that they'd
// see at once.
pub fn is_agreed(forecast: Forecast, today: time.Date, has_figures: Bool = false) -> Bool {
  if not forecast.opening.has_come(today) { return true }

  var detail = "If it's about a quake that isn't released, go back and tag that quake."
  if has_figures {
    detail.add(
      " The forum doesn't look inside pictures, and sends them as they are, metadata included. So a quake that only a picture shows has to be tagged by hand."
    )
  }

  await dialog.confirm(
    "Visitors will be able to read this at once",
    detail: detail,
    accept: "Make it public",
    decline: "Go back",
  )
}
