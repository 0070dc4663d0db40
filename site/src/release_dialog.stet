// Where the data manager sets the release date of one quake or a batch, and sees first what that
// does.
import calls
import time
import widgets/dialog
import widgets/toasts
import ../../share/codes { Code }
import ../../src/releases { Plan }
import ./layout { Field }
import ./marks { QuakeChip, figure_count, post_count }
import ./sending { SendingForm }

const no_plan_yet = Plan { quakes: [], to: none, releases_now: false }

pub view ReleaseDialog(chosen: List<Code>, today: time.Date, current: time.Date? = none, on.close) {
  var day = current
  live name = "release {chosen.join(" ")}"
  live plan = Server.releases.plan(chosen, @day)
  live latest = calls.keep_previous(@plan)

  // The effect follows other people's changes, and a count that ticks over is easy to miss. So the
  // next press after one is stopped.
  live decision = calls.deciding_on(@plan else no_plan_yet)

  <dialog.Dialog aria-label="Set a release date" on.close={if sending.cancel(@name) { on.close() }}>
    <SendingForm
      name={@name}
      on.cancel={on.close()}
      on.submit={
        if @plan is none { return }
        saved = await sending.send(@name, "The date", [], () => {
          await Server.releases.set_dates(@decision.seen)
        })

        if saved is none { return }
        toasts.show("The date has been saved.", kind: :success)
        await on.close()
      }
    >
      <h2>"Set a release date"</h2>
      <div class="chips">
        for tag in @latest.value?.quakes else [] { <QuakeChip tag={tag} today={today}/> }
      </div>
      <Field label="Release date" type="date" value={edit @day} autofocus/>
      <small class="muted">
        "From 00:00 UTC. With no date, the data stays private until you set one."
      </small>
      <div class="effect" role="status">
        if @plan is some(plan) { <Effect plan={plan}/> }
      </div>
      view button() {
        <button class="primary" disabled={@plan is none}>
          if @day is none {
            "Hold with no date"
          } else if @plan?.releases_now == true {
            "Release now"
          } else {
            "Save date"
          }
        </button>
      }
    </SendingForm>
  </dialog.Dialog>
}

view Effect(plan: Plan) {
  if plan.opened > 0 {
    <p class="alert warning">
      "{posts_and_figures(plan.opened, plan.opened_figures)} will open to visitors at once."
    </p>
  }
  if plan.hidden > 0 {
    <p class="alert warning">
      "{posts_and_figures(plan.hidden, plan.hidden_figures)} that visitors can read now will be hidden."
    </p>
  }
  if plan.moved > 0 {
    <p class="alert">"{post_count(plan.moved)} will get a different public date."</p>
  }
  if plan.opened + plan.hidden + plan.moved == 0 {
    <p class="alert">"No post's public date will change."</p>
  }
}

fn posts_and_figures(posts: Int, figures: Int) -> Text {
  if figures == 0 { post_count(posts) } else { "{post_count(posts)} and {figure_count(figures)}" }
}
