// The steps by which a post, an edit or new tags are saved, and where those three differ.
import calls { CallError }
import time
import widgets/dialog
import ../../share/codes { Code }
import ../../share/opening { Opening }
import ../../src/posts { Forecast, Label }
import ./figure_fields { Chosen }
import ./sending
import ./shown_above
import ./tag_picker

// The server only compares a new post with the quakes above it, and may know of a change there
// before the page does. So that form `checks_after_refusal`, to name the quake that has gone. The
// other two show a refusal as it came, and leave the lost quake to their next press.
pub table Change | subject: Str         | checks_after_refusal: Bool {
  post           | "The post"           | true
  revision       | "The edit"           | false
  retag          | "The change of tags" | false
}

// What a form sends besides its own fields. `expected` and `inherited` are from the forecast that
// its author saw, and there's a label for each file.
pub data Agreed { expected: Opening, inherited: List<Code>, labels: List<Label>, files: List<File> }

// For the form with this name, whose post would have these tags of its own.
pub helper saver(change: Change, name: Text, parent_id: Text?, tags: List<Code>, today: time.Date) {
  pub live forecast = Server.posts.forecast(parent_id, tags)
  live above = shown_above.shown_quakes(name, @forecast, today)

  // Runs `call`, unless a check fails first. Returns none if the person goes back or cancels.
  // `unpicked` is the text under "Also about", and `kept` counts an edit's earlier figures.
  // Unless it `asks`, a post that visitors could read at once is saved with no question.
  pub fn save<T: Owned + Copy>(
    call: fn(Agreed) -> T fails CallError,
    unpicked: Str = "",
    chosen: List<Chosen> = [],
    kept: Int = 0,
    asks: Bool = true,
  ) -> T? {
    tag_picker.check_picked(unpicked)
    shown = copy try @forecast
    agreed = Agreed {
      expected: shown.opening,
      inherited: shown.inherited.map(tag => copy tag.code),
      labels: figure_fields.labels_for(chosen, kept),
      files: chosen.map(it => it.file),
    }

    @above.check_none_lost(shown)
    if asks and not await is_agreed(shown, today, kept + chosen.size > 0) { return none }
    await sending.send(name, change.subject, agreed.files, () => await call(agreed)) catch error {
      if change.checks_after_refusal and error.kind is :invalid and @forecast is some(now) {
        @above.check_none_lost(now)
      }

      fail error
    }
  }
}

// What visitors have read can't be taken back, so the person has to agree to anything that they'd
// see at once.
fn is_agreed(forecast: Forecast, today: time.Date, has_figures: Bool) -> Bool {
  if not forecast.opening.has_come(today) { return true }

  var detail = "If it's about a quake that isn't released, go back and tag that quake."
  if has_figures {
    detail.add(
      " The forum doesn't look inside pictures, and sends them as they are, metadata included. So a quake that only a picture shows has to be tagged by hand."
    )
  }

  await dialog.confirm(
    "Visitors will be able to read this at once",
    detail: detail,
    accept: "Make it public",
    decline: "Go back",
  )
}

// The second half of a double click would go ahead before anyone had read why the first was
// stopped.
pub view SaveButton(forecast: Forecast?, children: view()) {
  <button
    class="primary"
    disabled={forecast is none}
    on.click={if event.click_count > 1 { event.prevent_default() }}
  >
    children()
  </button>
}
