// The form for a new topic or a reply.
import drafts
import editing { Draft }
import time
import uploads
import ../../share/codes
import ../../src/posts { NewPost }
import ./figure_fields { Chosen, FigureFields }
import ./forecast { ForecastPanel, SaveButton }
import ./layout { Field }
import ./sending { SendingForm }
import ./tag_picker { TagPicker }

// `parent_id` is none for a new topic. `on.posted` is given the new post's id.
pub view Composer(parent_id: Text?, today: time.Date, on.posted: Text, on.cancel) {
  var draft = Draft<NewPost>.blank()
  var chosen = List<Chosen>()
  var unpicked = ""
  live name = "post {parent_id else ""}"
  live labels = figure_fields.captions_and_names(@chosen)
  live picked = @draft.picked.value() else []
  live named = codes.mentioned_in_post(@draft.title.text(), @draft.text.text(), @labels)
  live outlook = Server.posts.forecast(parent_id, @named + @picked)
  live above = forecast.relying_on(@name, @outlook, today)

  // Returns none if the author decides not to post.
  fn send(post: NewPost) -> Text? {
    tag_picker.check_picked(@unpicked)
    shown = copy try @outlook
    (labeled, files) = (figure_fields.labels_for(@chosen), @chosen.map(it => it.file))
    @above.check_none_lost(shown)
    if not await forecast.is_agreed(shown, today, has_figures: not files.is_empty()) { return none }
    inherited = shown.inherited.map(tag => copy tag.code)
    await sending.send(@name, "The post", files, () => {
      if files.is_empty() {
        return await Server.posts.add(parent_id, shown.opening, inherited, post)
      }

      await Server.posts.add_with_figures(parent_id, shown.opening, inherited, post, labeled, files)
    }) catch error {
      // The server may have known of a change above before the page did.
      if error.kind is :invalid and @outlook is some(now) { @above.check_none_lost(now) }
      fail error
    }
  }

  <uploads.DropZone class="card" on.files={@chosen.append(figure_fields.choose(value))}>
    <SendingForm
      name={@name}
      has_stored_draft={true}
      on.cancel={on.cancel()}
      class="composer"
      edits={edit @draft}
      key={parent_id else ""}
      on.submit={
        id = (await send(form)) else return
        form.reset()
        @chosen.clear()
        await on.posted(id)
      }
    >
      if parent_id is none {
        <Field label="Title" value={edit @draft.title} required autofocus autocomplete="off"/>
      }
      <label>
        if parent_id is none { "First post" } else { "Your reply" }
        <textarea
          value={edit @draft.text}
          placeholder="Name a quake by its code, like S0173a, and it's tagged for you."
          required
          autofocus={parent_id is not none}
        ></textarea>
      </label>
      <FigureFields chosen={edit @chosen}/>
      <TagPicker
        label="Also about"
        picked={@picked}
        typed={edit @unpicked}
        on.change={@draft.picked.set(value)}
      />
      <ForecastPanel forecast={@outlook} today={today}/>
      <drafts.Autosave name={@name}/>
      view button() {
        <SaveButton forecast={@outlook}>
          if @outlook?.opening.has_come(today) == true {
            "Post publicly"
          } else {
            "Post to the team"
          }
        </SaveButton>
      }
    </SendingForm>
  </uploads.DropZone>
}
