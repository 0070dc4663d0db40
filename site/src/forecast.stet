// Tells someone when a post would open, and why, before they save it.
import icons { Icon }
import locale
import time
import widgets/dialog
import ../../share/opening
import ../../src/posts { Forecast }
import ../../src/quakes { Tag }

// `forecast` is none while the server is being asked.
pub view ForecastPanel(forecast: Forecast?, today: time.Date) {
  live is_open = forecast?.opening.has_come(today)

  <div
    class="forecast"
    class.is-open={@is_open == true}
    class.is-held={@is_open == false}
    role="status"
  >
    if forecast is some(known) {
      <Icon name={if @is_open == true { icons.globe } else { icons.lock }}/>
      <div>
        <p><strong>{headline(known, today)}</strong></p>
        <p>{reason(known, today)}</p>
        if not known.own.is_empty() {
          <small class="muted">
            "Tagged with {locale.list(known.own.map(tag => "{tag.code}"))}"
          </small>
        }
      </div>
    } else {
      <p class="muted">"Working out when this would open…"</p>
    }
  </div>
}

fn headline(forecast: Forecast, today: time.Date) -> Text {
  match forecast.opening {
    :on(day) if day > today =>
      "Opens to visitors on {locale.date(day)}, {locale.relative_date(day, today)}"
    :undated => "Held for the team, with no date yet"
    else => "Public at once"
  }
}

// Names the quakes that decide the date, which are those that are released last.
fn reason(forecast: Forecast, today: time.Date) -> Text {
  if forecast.opening is :at_once { return "No quake is tagged here or in a post above." }
  if forecast.opening.has_come(today) {
    return "Every quake that's tagged here or in a post above is released."
  }

  own = deciding(forecast, forecast.own)
  inherited = deciding(forecast, forecast.inherited).map(code => "{code} (from a post above)")
  "It waits for {locale.list(own + inherited)}."
}

fn deciding(forecast: Forecast, tags: [Tag]) -> List<Text> {
  tags.filter(tag => opening.of_release(tag.release) == forecast.opening).map(tag => "{tag.code}")
}

// What visitors have read can't be taken back, so the person has to agree to anything that they'd
// see at once.
pub fn is_agreed(forecast: Forecast, today: time.Date, has_figures: Bool = false) -> Bool {
  if not forecast.opening.has_come(today) { return true }

  var detail = "If it's about a quake that isn't released, go back and tag that quake."
  if has_figures {
    detail.add(
      " The forum doesn't look inside pictures, and sends them as they are, metadata included. So a quake that only a picture shows has to be tagged by hand."
    )
  }

  await dialog.confirm(
    "Visitors will be able to read this at once",
    detail: detail,
    accept: "Make it public",
    decline: "Go back",
  )
}
