// The data manager's forms for a quake's entry in the catalog.
import editing { Draft }
import widgets/dialog
import ../../share/codes { Code }
import ../../src/quakes { Details }
import ./layout { Field }

pub view NewQuakeDialog(suggested: Str = "", on.close) {
  var draft = Draft<Details>.blank()

  action add(details: Details, code: Text) {
    skip if running

    await Server.quakes.add(code, details)
    await on.close()
  }

  <dialog.Dialog aria-label="Add a quake" on.close={on.close()}>
    <form edits={edit @draft} key={1} on.submit={add(form)}>
      <h2>"Add a quake"</h2>
      <Field
        label="Code"
        name="code"
        value={suggested}
        placeholder="S0173a"
        required
        autofocus
        autocomplete="off"
      />
      <DetailsFields details={edit @draft}/>
      <p class="muted">"It stays private to the team until you give it a release date."</p>
      <footer>
        <button type="button" on.click={on.close()}>"Cancel"</button>
        <button class="primary">"Add to the catalog"</button>
      </footer>
    </form>
  </dialog.Dialog>
}

pub view EditQuakeDialog(code: Code, details: Details, on.close) {
  var draft = Draft.of(details)

  <dialog.Dialog aria-label="Edit {code}" on.close={on.close()}>
    <form
      edits={edit @draft}
      key={code}
      on.submit={
        await Server.quakes.amend(code, form)
        await on.close()
      }
    >
      <h2>"Edit {code}"</h2>
      <DetailsFields details={edit @draft}/>
      <footer>
        <button type="button" on.click={on.close()}>"Cancel"</button>
        <button class="primary">"Save"</button>
      </footer>
    </form>
  </dialog.Dialog>
}

view DetailsFields(edit details: Draft<Details>) {
  <div class="field-pair">
    <Field label="Recorded on" type="date" value={edit @details.recorded_on} required/>
    <Field label="Magnitude" inputmode="decimal" value={edit @details.magnitude}/>
  </div>
  <Field label="Summary" value={edit @details.summary} autocomplete="off"/>
  <small class="muted">
    "If it names other quakes, visitors see it only once those are released."
  </small>
}
