// One topic and its replies. The server sends a visitor only the posts that are public.
import icons { Icon }
import locale
import time
import ../../share/opening { Opening }
import ../../share/references
import ../../src/account { Me }
import ../../src/threads { ShownPost }
import ./layout { Shell }
import ./marks
import ./post_card { PostCard }

// With `preview`, someone on the team sees the topic as a visitor would on that day.
view TopicScreen(id: Text, edit preview: time.Date? = none) at "/topics/{id}" in Shell {
  live me = await Server.account.me()
  live thread = await Server.threads.get(id)
  live reader = if @me.is_team and @preview is some(day) { visitor_on(day) } else { copy @me }
  live posts = @thread.posts.filter(post => is_shown(post.opening, @reader, @preview))
  live known = Map.of(
    @thread.references.filter(it => is_shown(it.opening, @reader, @preview)),
    it => (copy it.address, copy it),
  )
  live held = @posts.count(post => not post.opening.has_come(@reader.today))
  live authors = Map.of(@posts, post => (copy post.id, copy post.author))

  <title>{@thread.title}</title>
  <div class="stack reading">
    <a class="back" href="/"><Icon name={icons.arrow_left}/>"All discussions"</a>
    <hgroup><h1>{@thread.title}</h1><p>{marks.tally(@posts.size, @held)}</p></hgroup>
    if @me.is_team {
      <Previews posts={@thread.posts} today={@me.today} chosen={edit @preview}/>
    }
    if @posts.is_empty() {
      <p class="empty">"Visitors can't tell that this topic exists."</p>
    }
    <ol class="thread">
      for post in @posts {
        <PostCard
          topic_id={id}
          post={post}
          title={if post.parent_id is none { some(copy @thread.title) } else { none }}
          answers={@authors.get(post.parent_id else "")}
          refers_to={references.lines(
            post.text,
            post.figures.map(figure => "{figure.caption}"),
            @known,
          )}
          me={@reader}
        />
      }
    </ol>
  </div>
}

fn is_shown(opens: Opening, reader: Me, preview: time.Date?) -> Bool {
  reader.is_team or preview is none or opens.has_come(reader.today)
}

fn visitor_on(day: time.Date) -> Me {
  Me { name: "", is_team: false, is_manager: false, today: day }
}

// Offers today, and each later day on which more of the topic opens.
view Previews(posts: List<ShownPost>, today: time.Date, edit chosen: time.Date?) {
  live later_days = Set.of(posts.filter_map(post => match post.opening {
    :on(day) if day > today => some(day)
    else => none
  }))
    .keys()
    .sorted()

  <div class="previews" role="group" aria-label="Read as">
    <span class="muted">"Read as"</span>
    <button class="small" aria-pressed={@chosen is none} on.click={@chosen = none}>
      "The team"
    </button>
    <button class="small" aria-pressed={@chosen == today} on.click={@chosen = today}>
      "A visitor today"
    </button>
    for day in @later_days {
      <button class="small" aria-pressed={@chosen == day} on.click={@chosen = day}>
        "A visitor on {locale.date(day)}"
      </button>
    }
  </div>
}
