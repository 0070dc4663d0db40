// One post in a thread.
import avatar { Avatar }
import icons { Icon }
import locale
import router
import widgets/relative_time { RelativeTime }
import ../../share/codes
import ../../src/account { Me }
import ../../src/threads { ShownPost }
import ./composer { Composer }
import ./marks { OpeningBadge, QuakeChip }

// Deeper replies would be too narrow to read. Each still says whom it answers.
const max_indent = 4

// `answers` is the author of the post above, if there is one.
pub view PostCard(post: ShownPost, answers: Str?, me: Me) {
  var is_replying = false

  <li style.--indent="{min(post.depth, max_indent)}">
    <article id="post-{post.id}" class="post" class.held={not post.opening.has_come(me.today)}>
      <Byline post={post} answers={answers} me={me}/>
      <PostText text={post.text}/>
      <footer>
        <Tags post={post} me={me}/>
        if me.is_team {
          <div class="post-actions">
            <button
              class="ghost small"
              aria-label="Reply to {post.author}"
              on.click={@is_replying = true}
            >
              <Icon name={icons.reply}/>
              "Reply"
            </button>
          </div>
        }
      </footer>
    </article>
    if @is_replying {
      <Composer
        parent_id={post.id}
        today={me.today}
        on.posted={
          @is_replying = false
          router.replace("#post-{value}")
        }
        on.cancel={@is_replying = false}
      />
    }
  </li>
}

view Byline(post: ShownPost, answers: Str?, me: Me) {
  <header>
    <Avatar name={post.author}/>
    <strong>{post.author}</strong>
    <small class="muted">
      if answers is some(name) and post.parent_id is some(parent_id) {
        <a href="#post-{parent_id}">"to {name}"</a>
        " · "
      }
      <RelativeTime at={post.posted_at} is_past={true}/>
    </small>
    if me.is_team {
      <span class="end"><OpeningBadge opens={post.opening} today={me.today}/></span>
    }
  </header>
}

view PostText(text: Str) {
  <p class="post-text">
    for i, piece in codes.pieces(text) key i {
      match piece {
        :words(words) => "{words}"
        :mention(code) => <a class="quake-code" href="/quakes/{code}">{code}</a>
      }
    }
  </p>
}

view Tags(post: ShownPost, me: Me) {
  live from_above = post.inherited.filter(tag => not marks.is_released(tag, me.today))

  <div class="chips">
    for tag in post.tags { <QuakeChip tag={tag} today={me.today}/> }
    if not @from_above.is_empty() {
      <small class="muted from-above">
        "Waits for {locale.list(@from_above.map(tag => "{tag.code}"))}, from above"
      </small>
    }
  </div>
}
