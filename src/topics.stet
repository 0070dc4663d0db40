// The list of topics. Its counts, its order and its search all start from the posts that the viewer
// may read, so none of them can give a hidden post away.
part privacy/topics

import text_search
import server/backend { Now, User }
import ../share/codes { Code }
import ../share/opening { Opening }
import ./paging
import ./quakes { Tag }
import ./state { Readable, Signed, State, Viewer, WholePost }

const page_size = 20
const excerpt_bytes = 240

// A topic is on a shelf if any of its posts is public, held back or the viewer's own.
pub type Shelf = everything | public | held | mine

// Anyone can search, and each word is looked for in every topic, so this limits what a call costs.
pub type SearchWords = Text where it.char_count() <= 200, "Keep a search to 200 characters."

// `quake` keeps the topics that have a post with that tag.
pub data Search {
  words: SearchWords = "",
  shelf: Shelf = :everything,
  quake: Code? = none,
  page: Int = 1,
}

// The last thing that happened in a topic. For a visitor, that may be a release.
pub type News = posted(author: Text) | opened

// `opening` is the first post's, and `tags` has those of all the posts.
pub data ListedTopic {
  key id: Text,
  title: Text,
  excerpt: Text,
  author: Text,
  opening: Opening,
  tags: List<Tag>,
  post_count: Int,
  held_count: Int,
  news: News,
  news_at: Moment,
}

pub data TopicPage { topics: List<ListedTopic>, page: Size, page_count: Size }

// The topic with the latest news comes first. A page that's out of range gives the nearest one.
export query list(user: User?, db: State, now: Now, search: Search) -> TopicPage by anyone {
  viewer = Viewer(user, now)
  found = latest_first(viewer, matching(db, viewer, search))
  page = paging.nearest_page(search.page, found.size, page_size)
  on_page = found[page.start..page.end].map(posts => listed(db, viewer, posts))
  TopicPage { topics: on_page, page: page.number, page_count: page.count }
}

// Each topic that the search finds, as a list of its posts.
fn matching(db: State, viewer: Viewer, search: Search) -> List<List<Readable>> {
  groups = by_topic(db.all_posts(viewer))
  verdicts = groups.map(posts => is_match(db, viewer, posts, search))
  keep_where(verdicts, groups)
}

// privacy/topics.stet can follow a `map` that reads the store, but not a `retain`.
fn keep_where(verdicts: [Bool], take groups: List<List<Readable>>) -> List<List<Readable>> {
  var kept = List<List<Readable>>()
  for at, posts in take groups {
    if verdicts[at] { kept.push(posts) }
  }

  kept
}

fn is_match(db: State, viewer: Viewer, posts: [Readable], search: Search) -> Bool {
  is_on_shelf(viewer, posts, search) and has_words(db, viewer, posts[0].post.topic_id, search.words)
}

fn latest_first(viewer: Viewer, take found: List<List<Readable>>) -> List<List<Readable>> {
  found.sort_by(posts => recency(viewer, newest(viewer, posts)))
  found.reverse()
  found
}

fn by_topic(take posts: List<Readable>) -> List<List<Readable>> {
  var groups = Map<Text, List<Readable>>()
  for found in take posts {
    groups.get_or_insert(copy found.post.topic_id, []).push(found)
  }

  groups.values()
}

fn is_on_shelf(viewer: Viewer, posts: [Readable], search: Search) -> Bool {
  if search.quake is some(code) and not posts.any(it => it.post.tags.has(code)) { return false }

  match search.shelf {
    :everything => true
    :public => posts.any(it => it.opening.has_come(viewer.today))
    :held => posts.any(it => not it.opening.has_come(viewer.today))
    :mine => posts.any(it => it.post.author_id == viewer.user_id)
  }
}

// Each word has to be somewhere in the topic: in a title, a text, a caption, a file name, a tag or
// an author's name.
fn has_words(db: State, viewer: Viewer, topic_id: Str, words: Str) -> Bool {
  if words.is_blank() { return true }

  contains_all(db.whole_posts_in(viewer, topic_id).map(searched_text).join(" "), words)
}

fn searched_text(whole: WholePost) -> Text {
  Signed { writing, author } = whole.signed
  figures = writing.figures.map(figure => "{figure.caption} {figure.name}").join(" ")
  "{writing.title else ""} {writing.text} {figures} {author} {whole.found.post.tags.join(" ")}"
}

fn contains_all(haystack: Str, words: Str) -> Bool {
  folded = text_search.fold(haystack)
  text_search.fold(words).words().list().all(word => folded.contains(word))
}

// A post is news to the team when it's written, and to a visitor when it opens.
fn appeared_at(viewer: Viewer, found: Readable) -> Moment {
  if not viewer.is_team and found.opening is :on(day) {
    max(found.post.posted_at, day.start_of_day())
  } else {
    found.post.posted_at
  }
}

fn recency(viewer: Viewer, found: Readable) -> (Moment, Moment) {
  (appeared_at(viewer, found), found.post.posted_at)
}

fn newest(viewer: Viewer, posts: [Readable]) -> read Readable {
  from posts

  posts.max_by(it => recency(viewer, it)) else panic("a topic has a post")
}

fn signed_of(db: State, viewer: Viewer, found: Readable) -> Signed {
  db.signed(viewer, found.id) else panic("a post and its words come and go together")
}

fn listed(db: State, viewer: Viewer, posts: [Readable]) -> ListedTopic {
  first = posts.first_where(it => it.post.parent_id is none)
    else panic("a reply can only be read if the post above it can")
  Signed { writing, author } = signed_of(db, viewer, first)
  latest = newest(viewer, posts)
  news_at = appeared_at(viewer, latest)
  ListedTopic {
    id: first.id,
    title: writing.title else panic("a topic has a title"),
    excerpt: writing.text.first_bytes(excerpt_bytes),
    author,
    opening: first.opening,
    tags: quakes.tags(db, viewer, codes.distinct(posts.flat_map(it => it.post.tags))),
    post_count: posts.size,
    held_count: posts.count(it => not it.opening.has_come(viewer.today)),
    news: if news_at > latest.post.posted_at {
      :opened
    } else {
      :posted(signed_of(db, viewer, latest).author)
    },
    news_at,
  }
}
