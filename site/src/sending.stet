// Sending what a form holds, so that it never looks canceled while it may still be saved.
import calls { CallError }
import uploads
import widgets/toasts

// `unknown` follows a call of which the server never said whether it was saved. That may yet
// arrive.
table Stage | is_under_way: Bool | message: Str {
  idle      | false              | ""
  sending   | true               | ""
  stopping  | true               | "Trying to stop it. It may still be saved."
  stopped   | false              | "Canceled. Nothing was saved."
  unknown   | false              | "It may have been saved, and canceling can't take it back. Please check."
}

// These go by a form's name, since a preview can draw the form afresh while its call goes on.
var stages = Map<Text, Stage>()

fn stage_of(name: Str) -> Stage { @stages.get(name) else :idle }

fn is_under_way(name: Str) -> Bool { stage_of(name).is_under_way }

// Runs `save`, which calls one mutation with `files`. Returns none if the person cancels it and
// it isn't known to be saved. `what` begins a sentence, as "The edit" does.
pub fn send<T: Owned + Copy>(
  name: Str,
  what: Str,
  files: [File],
  save: fn() -> T fails CallError,
) -> T? {
  if is_under_way(name) { fail calls.invalid("This is still being sent.") }
  was_unknown = stage_of(name) is :unknown
  @stages[name] = :sending

  // A press that's stopped to ask about someone else's change ends here with no `catch`.
  on_exit(() => if is_under_way(name) {
    @stages[name] = if was_unknown { :unknown } else { :idle }
  })

  outcome = await attempt(name, files, save)
  is_canceled = stage_of(name) is :stopping
  if outcome is some(:saved(result)) {
    @stages[name] = :idle
    if is_canceled {
      toasts.show("It was too late to cancel. {what} was saved.", kind: :warning, duration: 0s)
    }

    return result
  }

  is_unknown =
    was_unknown or (outcome is some(:failed(error)) and error.kind is :uncertain | :failed)
  @stages[name] = if is_unknown { :unknown } else if is_canceled { :stopped } else { :idle }
  if not is_canceled and outcome is some(:failed(error)) { fail error }
  none
}

type Outcome<T> = saved(T) | failed(CallError)

// The queue of uploads can cut a call off until its files have nearly gone, and then gives none. It
// would keep a failure for a list of its own, so it's handed one as a value.
fn attempt<T: Owned + Copy>(
  name: Str,
  files: [File],
  save: fn() -> T fails CallError,
) -> Outcome<T>? {
  first = files.first() else return await outcome_of(save)
  await uploads.send(first, () => await outcome_of(save), group: name)
}

fn outcome_of<T: Owned + Copy>(save: fn() -> T fails CallError) -> Outcome<T> {
  :saved((await save()) catch error { return :failed(error) })
}

// For whatever would close a form. Returns false if that has to stay until its call has ended.
pub fn cancel(name: Str) -> Bool {
  if is_under_way(name) {
    @stages[name] = :stopping
    for entry in uploads.queue.filter(it => it.group == name) { uploads.cancel(entry.id) }
    return false
  }

  if @stages.swap_remove(name) == :unknown {
    toasts.show(Stage.unknown.message, kind: :warning, duration: 0s)
  }

  true
}

// A form that saves by `send`. `button` is the one that sends it, and `on.cancel` comes only once
// the form may close. If it `has_stored_draft`, canceling erases that too.
pub view SendingForm(
  name: Str,
  has_stored_draft: Bool = false,
  children: view(),
  button: view(),
  on.cancel,
  ...form,
) {
  live stage = stage_of(name)

  <form ...>
    children()
    <div class="sending-status" role="status">
      if @stage.message != "" { <p class="alert warning">{@stage.message}</p> }
    </div>
    <footer hidden={@stage.is_under_way}>
      <button
        type="button"
        on.click={
          if not cancel(name) { return }
          if has_stored_draft { form.reset() }
          on.cancel()
        }
      >
        "Cancel"
      </button>
      button()
    </footer>
  </form>

  // A form takes no presses while it's being sent, so these stand in for its own buttons.
  if @stage.is_under_way {
    <div class="row sending-footer">
      <button on.click={_ = cancel(name)}>"Cancel"</button>
      <button class="primary" disabled>"Sending…"</button>
    </div>
  }
}
