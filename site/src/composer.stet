// The form for a new topic or a reply.
import drafts
import editing { Draft }
import time
import uploads
import ../../share/codes
import ../../src/posts { NewPost }
import ./figure_fields { Chosen, FigureFields }
import ./forecast { ForecastPanel }
import ./layout { Field }
import ./saving { Agreed, SaveButton }
import ./sending { SendingForm }
import ./tag_picker { TagPicker }

// `parent_id` is none for a new topic. `on.posted` is given the new post's id.
pub view Composer(parent_id: Text?, today: time.Date, on.posted: Text, on.cancel) {
  var draft = Draft<NewPost>.blank()
  var chosen = List<Chosen>()
  var unpicked = ""
  live name = "post {parent_id else ""}"
  live figure_words = figure_fields.words_of(@chosen)
  live picked = @draft.picked.value() else []
  live named = codes.mentioned_in_post(@draft.title.text(), @draft.text.text(), @figure_words)
  live saver = saving.saver(:post, @name, parent_id, @named + @picked, today)

  // Returns none if the author decides not to post.
  fn send(post: NewPost) -> Text? {
    await @saver.save(unpicked: @unpicked, chosen: @chosen, agreed => {
      Agreed { expected, inherited, labels, files } = agreed
      if files.is_empty() {
        return await Server.posts.add(parent_id, expected, inherited, post)
      }

      await Server.posts.add_with_figures(parent_id, expected, inherited, post, labels, files)
    })
  }

  <uploads.DropZone class="card" on.files={@chosen.append(figure_fields.choose(value))}>
    <SendingForm
      name={@name}
      has_stored_draft={true}
      on.cancel={on.cancel()}
      class="composer"
      edits={edit @draft}
      key={parent_id else ""}
      on.submit={
        id = (await send(form)) else return
        form.reset()
        @chosen.clear()
        await on.posted(id)
      }
    >
      if parent_id is none {
        <Field label="Title" value={edit @draft.title} required autofocus autocomplete="off"/>
      }
      <label>
        if parent_id is none { "First post" } else { "Your reply" }
        <textarea
          value={edit @draft.text}
          placeholder="Name a quake by its code, like S0173a, and it's tagged for you."
          required
          autofocus={parent_id is not none}
        ></textarea>
      </label>
      <FigureFields chosen={edit @chosen}/>
      <TagPicker
        label="Also about"
        picked={@picked}
        typed={edit @unpicked}
        on.change={@draft.picked.set(value)}
      />
      <ForecastPanel forecast={@saver.forecast} today={today}/>
      <drafts.Autosave name={@name}/>
      view button() {
        <SaveButton forecast={@saver.forecast}>
          if @saver.forecast?.opening.has_come(today) == true {
            "Post publicly"
          } else {
            "Post to the team"
          }
        </SaveButton>
      }
    </SendingForm>
  </uploads.DropZone>
}
