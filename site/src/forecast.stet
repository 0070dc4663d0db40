// Tells someone when a post would open, and why, before they save it.
import icons { Icon }
import locale
import time
import ../../share/codes { Code }
import ../../share/opening
import ../../src/posts { Forecast }
import ../../src/quakes { Tag }

// `forecast` is none while the server is being asked.
pub view ForecastPanel(forecast: Forecast?, today: time.Date) {
  live is_open = forecast?.opening.has_come(today)

  <div
    class="forecast"
    class.is-open={@is_open == true}
    class.is-held={@is_open == false}
    role="status"
  >
    if forecast is some(known) {
      <Icon name={if @is_open == true { icons.globe } else { icons.lock }}/>
      <div>
        <p><strong>{headline(known, today)}</strong></p>
        <p>{reason(known, today)}</p>
        if not known.own.is_empty() {
          <small class="muted">
            "Tagged with {locale.list(known.own.map(tag => "{tag.code}"))}"
          </small>
        }
      </div>
    } else {
      <p class="muted">"Working out when this would open…"</p>
    }
  </div>
}

fn headline(forecast: Forecast, today: time.Date) -> Text {
  match forecast.opening {
    :on(day) if day > today =>
      "Opens to visitors on {locale.date(day)}, {locale.relative_date(day, today)}"
    :undated => "Held for the team, with no date yet"
    else => "Public at once"
  }
}

// Names the quakes that decide the date, which are those that are released last.
fn reason(forecast: Forecast, today: time.Date) -> Text {
  if forecast.opening is :at_once { return "No quake is tagged here or in a post above." }
  if forecast.opening.has_come(today) {
    return "Every quake that's tagged here or in a post above is released."
  }

  own = deciding(forecast, forecast.own).map(code => "{code}")
  inherited = deciding(forecast, forecast.inherited).map(code => "{code} (from a post above)")
  "It waits for {locale.list(own + inherited)}."
}

fn deciding(forecast: Forecast, tags: [Tag]) -> List<Code> {
  tags.filter(tag => opening.of_release(tag.release) == forecast.opening).map(tag => copy tag.code)
}

// The quakes that the panel names as being from a post above.
pub fn named_from_above(forecast: Forecast, today: time.Date) -> List<Code> {
  if forecast.opening.has_come(today) { [] } else { deciding(forecast, forecast.inherited) }
}
