// The forms that change a saved post. Like the composer, each says when the post would then open.
import calls { Edit, Seen }
import editing { Draft }
import locale
import time
import uploads
import widgets/dialog
import ../../share/codes { Code }
import ../../src/posts { Version, Wording }
import ../../src/threads { ShownPost }
import ./figure_fields { Chosen, FigureFields, FigureRow }
import ./figure_views { Picture }
import ./forecast { ForecastPanel, SaveButton }
import ./layout { Field }
import ./sending { SendingForm }
import ./tag_picker { TagPicker }

pub fn tags_of(post: ShownPost) -> List<Code> { post.tags.map(tag => copy tag.code) }

// `title` is none for a reply.
pub view PostEditor(post: ShownPost, title: Text?, today: time.Date, on.close) {
  var draft = Draft.of(Wording { title, text: post.text, figures: post.figures })
  var chosen = List<Chosen>()
  live name = "edit {post.id}"

  // The names of the figures that it has already are among its tags.
  live labels = @draft.figures.map(figure => "{figure.caption.text()}")
    + figure_fields.captions_and_names(@chosen)
  live named = codes.mentioned_in_post(@draft.title.text(), @draft.text.text(), @labels)
  live outlook = Server.posts.forecast(post.parent_id, tags_of(post) + @named)
  live above = forecast.relying_on(@name, @outlook, today)

  fn save(change: Edit<Wording>) {
    shown = copy (@outlook else return)
    (kept, files) = (@draft.figures.size, @chosen.map(it => it.file))
    labeled = figure_fields.labels_for(@chosen, kept: kept)
    @above.check_none_lost(shown)
    if not await forecast.is_agreed(shown, today, has_figures: kept + files.size > 0) { return }
    saved = await sending.send(@name, "The edit", files, () => {
      if files.is_empty() {
        return await Server.posts.revise(post.id, shown.opening, change)
      }

      await Server.posts.revise_with_figures(post.id, shown.opening, change, labeled, files)
    })

    if saved is not none { await on.close() }
  }

  <uploads.DropZone on.files={@chosen.append(figure_fields.choose(value))}>
    <SendingForm
      name={@name}
      on.cancel={on.close()}
      class="composer"
      edits={edit @draft}
      key={post.id}
      on.submit={await save(form)}
    >
      if title is not none { <Field label="Title" value={edit @draft.title} required/> }
      <label>"Text" <textarea value={edit @draft.text} required autofocus></textarea></label>
      for at, figure in @draft.figures {
        <FigureRow
          file_name={figure.name.text()}
          value={edit @draft.figures[at].caption}
          on.remove={_ = @draft.figures.remove(at)}
        >
          <Picture post_id={post.id} id={figure.id.text()} alt=""/>
        </FigureRow>
      }
      <FigureFields chosen={edit @chosen}/>
      if not post.tags.is_empty() {
        <small class="muted">
          "An edit never takes a tag off. For that, choose “Change tags”."
        </small>
      }
      <ForecastPanel forecast={@outlook} today={today}/>
      view button() {
        <SaveButton forecast={@outlook}>"Save"</SaveButton>
      }
    </SendingForm>
  </uploads.DropZone>
}

// `seen` is the post as its card showed it.
pub view RetagDialog(
  post: ShownPost,
  title: Text?,
  seen: Seen<Version>,
  today: time.Date,
  on.close,
) {
  live labels = post.figures.map(it => "{it.caption}") + post.figures.map(it => copy it.name)
  live named = codes.mentioned_in_post(title else "", post.text, @labels)

  // This has the named quakes too, so that one stays if an edit takes its code out meanwhile.
  var kept = tags_of(post)
  var unpicked = ""
  live name = "retag {post.id}"
  live picked = codes.without(@kept, @named)
  live outlook = Server.posts.forecast(post.parent_id, @named + @picked)
  live above = forecast.relying_on(@name, @outlook, today)

  fn save() {
    tag_picker.check_picked(@unpicked)
    shown = copy (@outlook else return)
    @above.check_none_lost(shown)
    if not post.opening.has_come(today) and not await forecast.is_agreed(shown, today) { return }
    saved = await sending.send(@name, "The change of tags", [], () => {
      await Server.posts.retag(seen, shown.opening, @picked)
    })

    if saved is not none { await on.close() }
  }

  <dialog.Dialog aria-label="Change tags" on.close={if sending.cancel(@name) { on.close() }}>
    <SendingForm name={@name} on.cancel={on.close()} on.submit={await save()}>
      <h2>"Change tags"</h2>
      if not @named.is_empty() {
        <p>
          "The post names {locale.list(@named.map(code => "{code}"))}, so it's always tagged with that."
        </p>
      }
      <TagPicker
        label="Also about"
        picked={@picked}
        typed={edit @unpicked}
        on.change={@kept = value + @named}
      />
      <ForecastPanel forecast={@outlook} today={today}/>
      if post.has_replies {
        <p class="muted">
          "Every reply below this post waits for its tags too, so their dates may change with it. Only a data manager can take a tag off now."
        </p>
      }
      view button() {
        <SaveButton forecast={@outlook}>"Save tags"</SaveButton>
      }
    </SendingForm>
  </dialog.Dialog>
}
