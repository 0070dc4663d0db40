// One topic and its replies. The server sends a visitor only the posts that are public.
import icons { Icon }
import ../../src/account
import ../../src/threads
import ./layout { Shell }
import ./marks
import ./post_card { PostCard }

view TopicScreen(id: Text) at "/topics/{id}" in Shell {
  live me = await Server.account.me()
  live thread = await Server.threads.get(id)
  live held = @thread.posts.count(post => not post.opening.has_come(@me.today))
  live authors = Map.of(@thread.posts, post => (copy post.id, copy post.author))

  <title>{@thread.title}</title>
  <div class="stack reading">
    <a class="back" href="/"><Icon name={icons.arrow_left}/>"All discussions"</a>
    <hgroup>
      <h1>{@thread.title}</h1>
      <p>{marks.tally(@thread.posts.size, @held)}</p>
    </hgroup>
    <ol class="thread">
      for post in @thread.posts {
        <PostCard
          post={post}
          title={if post.parent_id is none { some(copy @thread.title) } else { none }}
          answers={@authors.get(post.parent_id else "")}
          me={@me}
        />
      }
    </ol>
  </div>
}
