// Remembers each quake from above that a form's forecast has named, since its author may have
// written on the strength of that. They're stored on the device beside the form's draft, to come
// back with it.
import calls
import drafts
import locale
import page { Storage }
import time
import ../../share/codes { Code }
import ../../src/posts { Forecast }
import ./forecast { named_from_above }

pub helper shown_quakes(name: Text, forecast: Forecast?, today: time.Date) {
  live has_draft = drafts.exists(name)
  var shown = if drafts.exists(name) { stored_for(name) } else { List<Code>() }

  task remember {
    restart on forecast

    if forecast is some(known) {
      @shown = codes.distinct(@shown + named_from_above(known, today))
    }
  }

  task store {
    restart on @shown, @has_draft

    _ = Storage.set(:unsent, "above {name}", if @has_draft { some(@shown.join(" ")) } else { none })
  }

  // Fails if the post no longer waits for one of them, but only once for each.
  pub fn check_none_lost(now: Forecast) {
    lost = codes.without(@shown, (now.own + now.inherited).map(tag => copy tag.code))
    if lost.is_empty() { return }

    @shown = codes.without(@shown, lost)
    fail calls.invalid(
      "A tag above has just changed, so nothing was saved. This reply no longer waits for {locale.list(lost.map(code => "{code}"))}, and would open {when(now, today)}. Tag it yourself if it should wait, or press again to go ahead."
    )
  }
}

fn stored_for(name: Str) -> List<Code> {
  codes.mentioned_in(Storage.get(:unsent, "above {name}") else "")
}

fn when(forecast: Forecast, today: time.Date) -> Text {
  match forecast.opening {
    :on(day) if day > today => "on {locale.date(day)}"
    :undated => "on a date that isn't set yet"
    else => "at once"
  }
}
