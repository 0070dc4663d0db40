// The forms that change a saved post. Like the composer, each says when the post would then open.
import calls { Edit, Seen }
import editing { Draft }
import locale
import time
import uploads
import widgets/dialog
import ../../share/codes { Code, FigureWords }
import ../../src/posts { Version, Wording }
import ../../src/threads { ShownPost }
import ./figure_fields { Chosen, FigureFields, FigureRow }
import ./figure_views { Picture }
import ./forecast { ForecastPanel }
import ./layout { Field }
import ./saving { Agreed, SaveButton }
import ./sending { SendingForm }
import ./tag_picker { TagPicker }

pub fn tags_of(post: ShownPost) -> List<Code> { post.tags.map(tag => copy tag.code) }

// `title` is none for a reply.
pub view PostEditor(post: ShownPost, title: Text?, today: time.Date, on.close) {
  var draft = Draft.of(Wording { title, text: post.text, figures: post.figures })
  var chosen = List<Chosen>()
  live name = "edit {post.id}"

  // A saved figure's name can't be edited, so its quakes are among the post's tags already.
  live figure_words = @draft.figures.map(it => FigureWords { name: "", caption: it.caption.text() })
    + figure_fields.words_of(@chosen)
  live named = codes.mentioned_in_post(@draft.title.text(), @draft.text.text(), @figure_words)
  live saver = saving.saver(:revision, @name, post.parent_id, tags_of(post) + @named, today)

  fn save(change: Edit<Wording>) {
    saved = await @saver.save(chosen: @chosen, kept: @draft.figures.size, agreed => {
      Agreed { expected, labels, files, .. } = agreed
      if files.is_empty() { return await Server.posts.revise(post.id, expected, change) }
      await Server.posts.revise_with_figures(post.id, expected, change, labels, files)
    })

    if saved is not none { await on.close() }
  }

  <uploads.DropZone on.files={@chosen.append(figure_fields.choose(value))}>
    <SendingForm
      name={@name}
      on.cancel={on.close()}
      class="composer"
      edits={edit @draft}
      key={post.id}
      on.submit={await save(form)}
    >
      if title is not none { <Field label="Title" value={edit @draft.title} required/> }
      <label>"Text" <textarea value={edit @draft.text} required autofocus></textarea></label>
      for at, figure in @draft.figures {
        <FigureRow
          file_name={figure.name.text()}
          value={edit @draft.figures[at].caption}
          on.remove={_ = @draft.figures.remove(at)}
        >
          <Picture post_id={post.id} id={figure.id.text()} alt=""/>
        </FigureRow>
      }
      <FigureFields chosen={edit @chosen}/>
      if not post.tags.is_empty() {
        <small class="muted">
          "An edit never takes a tag off. For that, choose “Change tags”."
        </small>
      }
      <ForecastPanel forecast={@saver.forecast} today={today}/>
      view button() {
        <SaveButton forecast={@saver.forecast}>"Save"</SaveButton>
      }
    </SendingForm>
  </uploads.DropZone>
}

// `seen` is the post as its card showed it.
pub view RetagDialog(
  post: ShownPost,
  title: Text?,
  seen: Seen<Version>,
  today: time.Date,
  on.close,
) {
  live figure_words = post.figures.map(it => FigureWords { name: it.name, caption: it.caption })
  live named = codes.mentioned_in_post(title else "", post.text, @figure_words)

  // This has the named quakes too, so that one stays if an edit takes its code out meanwhile.
  var kept = tags_of(post)
  var unpicked = ""
  live name = "retag {post.id}"
  live picked = codes.without(@kept, @named)
  live saver = saving.saver(:retag, @name, post.parent_id, @named + @picked, today)

  fn save() {
    // New tags show visitors nothing more of a post that they can read already.
    is_held = not post.opening.has_come(today)
    saved = await @saver.save(unpicked: @unpicked, asks: is_held, agreed => {
      await Server.posts.retag(seen, agreed.expected, @picked)
    })

    if saved is not none { await on.close() }
  }

  <dialog.Dialog aria-label="Change tags" on.close={if sending.cancel(@name) { on.close() }}>
    <SendingForm name={@name} on.cancel={on.close()} on.submit={await save()}>
      <h2>"Change tags"</h2>
      if not @named.is_empty() {
        <p>
          "The post names {locale.list(@named.map(code => "{code}"))}, so it's always tagged with that."
        </p>
      }
      <TagPicker
        label="Also about"
        picked={@picked}
        typed={edit @unpicked}
        on.change={@kept = value + @named}
      />
      <ForecastPanel forecast={@saver.forecast} today={today}/>
      if post.has_replies {
        <p class="muted">
          "Every reply below this post waits for its tags too, so their dates may change with it. Only a data manager can take a tag off now."
        </p>
      }
      view button() {
        <SaveButton forecast={@saver.forecast}>"Save tags"</SaveButton>
      }
    </SendingForm>
  </dialog.Dialog>
}
