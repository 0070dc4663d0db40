// One post in a thread.
import avatar { Avatar }
import calls
import icons { Icon }
import locale
import router
import widgets/dialog
import widgets/menus
import widgets/relative_time { RelativeTime }
import ../../share/addresses { Address }
import ../../share/opening
import ../../share/references { Reference }
import ../../src/account { Me }
import ../../src/posts { Version }
import ../../src/threads { ShownPost }
import ./composer { Composer }
import ./figure_views { PostFigure }
import ./marks { LinkedText, OpeningBadge, QuakeChip }
import ./post_forms { PostEditor, RetagDialog }

// Deeper replies would be too narrow to read. Each still says whom it answers.
const max_indent = 4

type Activity = reading | replying | editing | retagging

// `title` is none for a reply, and `answers` is the author of the post above, if there is one.
pub view PostCard(
  topic_id: Str,
  post: ShownPost,
  title: Text?,
  answers: Str?,
  refers_to: List<Reference>,
  me: Me,
) {
  var chosen = Activity.reading

  // A preview has no forms, since its day isn't the real one and their forecasts would be wrong.
  live activity = if me.is_team { @chosen } else { Activity.reading }
  live version = Version { id: post.id, digest: post.digest }
  live decision = calls.deciding_on(@version)

  fn delete() {
    if not await dialog.confirm("Delete this post?", accept: "Delete it", is_destructive: true) {
      return
    }

    await Server.posts.delete(@decision.seen)
    if title is not none { router.replace("/") }
  }

  <li style.--indent="{min(post.depth, max_indent)}">
    <article id="post-{post.id}" class="post" class.held={not post.opening.has_come(me.today)}>
      <Byline topic_id={topic_id} post={post} answers={answers} me={me}/>
      if @activity is :editing {
        <PostEditor post={post} title={title} today={me.today} on.close={@chosen = :reading}/>
      } else {
        <p class="post-text"><LinkedText text={post.text}/></p>
        for figure in post.figures { <PostFigure post_id={post.id} figure={figure}/> }
        if not refers_to.is_empty() { <RefersTo lines={refers_to}/> }
        <footer>
          <Tags post={post} me={me}/>
          if me.is_team {
            <Actions post={post} on.choose={@chosen = value} on.delete={await delete()}/>
          }
        </footer>
      }
    </article>
    if @activity is :replying {
      <Composer
        parent_id={post.id}
        today={me.today}
        on.posted={
          @chosen = :reading
          router.replace("#post-{value}")
        }
        on.cancel={@chosen = :reading}
      />
    }
    if @activity is :retagging {
      // If someone else changes the tags, the dialog starts over from theirs.
      <RetagDialog
        key={post_forms.tags_of(post).join(" ")}
        post={post}
        title={title}
        seen={@decision.seen}
        today={me.today}
        on.close={@chosen = :reading}
      />
    }
  </li>
}

view RefersTo(lines: List<Reference>) {
  <div class="references">
    <h2 class="muted">"Refers to"</h2>
    <ul>
      for line in lines {
        <li>
          <a href={line.address.href()}>
            <bdi>{line.title}</bdi>
            if line.author is some(author) { " · " <bdi>{author}</bdi> }
          </a>
        </li>
      }
    </ul>
  </div>
}

view Actions(post: ShownPost, on.choose: Activity, on.delete) {
  <div class="post-actions">
    <button class="ghost small" aria-label="Reply to {post.author}" on.click={on.choose(:replying)}>
      <Icon name={icons.reply}/>
      "Reply"
    </button>
    if post.may_edit or post.may_retag or post.may_delete {
      <menus.Menu class="ghost small icon" aria-label="More for {post.author}'s post">
        view label() { <Icon name={icons.ellipsis}/> }
        if post.may_edit {
          <menus.MenuItem on.click={on.choose(:editing)}>"Edit"</menus.MenuItem>
        }
        if post.may_retag {
          <menus.MenuItem on.click={on.choose(:retagging)}>"Change tags"</menus.MenuItem>
        }
        if post.may_delete {
          <menus.MenuItem on.click={on.delete()}>"Delete"</menus.MenuItem>
        }
      </menus.Menu>
    }
  </div>
}

view Byline(topic_id: Str, post: ShownPost, answers: Str?, me: Me) {
  <header>
    <Avatar name={post.author}/>
    <div class="byline">
      <strong>{post.author}</strong>
      <small class="muted">
        if answers is some(name) and post.parent_id is some(parent_id) {
          <a href="#post-{parent_id}">"to {name}"</a>
          " · "
        }
        <a class="post-time" href={Address { topic_id, post_id: post.id }.href()}>
          <RelativeTime at={post.posted_at} is_past={true}/>
        </a>
        if post.is_edited { " · edited" }
      </small>
    </div>
    if me.is_team {
      <OpeningBadge opens={post.opening} today={me.today}/>
    }
  </header>
}

view Tags(post: ShownPost, me: Me) {
  live from_above = post.inherited.filter(tag => not opening.is_released(tag.release, me.today))

  <div class="chips">
    for tag in post.tags { <QuakeChip tag={tag} today={me.today}/> }
    if not @from_above.is_empty() {
      <small class="muted from-above">
        "Waits for {locale.list(@from_above.map(tag => "{tag.code}"))}, from above"
      </small>
    }
  </div>
}
