// What the server saves. The tables that hold the team's secrets are private to this module, whose
// parts each have one job:
// - access.stet says who may see what. Every read of those tables for a viewer starts there.
// - chain.stet works out when a post opens.
// - changes.stet says who may change what, and is the only way to write them.
// - privacy/secrets.stet says what visitors mustn't be able to tell.
// - refers_to.stet looks up the addresses in posts.
// - rules.stet has the rules that every change has to follow.
part access
part chain
part changes
part privacy/secrets
part refers_to
part rules

import calls { Edit }
import time
import server/attachments
import server/backend { User }
import server/http
import server/members
import server/private_rows { Private }
import server/saved_state { Tx }
import server/store
import ../share/addresses { Address }
import ../share/codes { Code, FigureWords }
import ../share/figure_limits { Caption, FileName }
import ../share/opening { Opening }
import ../share/references { Reference }
import ../share/roles { Role }
import ./lookalikes

// A form shows the message that follows each `where`.
pub type UserName = Text
  where not it.is_blank() and it.char_count() <= 100, "Enter a name of up to 100 characters."

pub type Magnitude = Decimal(1) where -5 <= it <= 12, "Enter a magnitude from -5 to 12, like 3.7."
pub type Summary = Text where it.char_count() <= 200, "Keep the summary to 200 characters."

// What the data manager types about a quake. A visitor may be sent it without its summary.
pub data Details { recorded_on: time.Date, magnitude: Magnitude?, summary: Summary }

// `release` is none until the data manager has set a date.
pub data Quake { details: Details, release: time.Date? = none }

pub data DateChange { from: time.Date?, to: time.Date?, manager_id: Text, made_at: Moment }

pub type Title = Text
  where not it.is_blank() and it.char_count() <= 150, "Enter a title of up to 150 characters."

pub type Body = Text
  where not it.is_blank() and it.char_count() <= 10_000, "Write a post of up to 10,000 characters."

// A picture in a post. The store keeps its file for just as long as a row holds it.
pub data Figure {
  id: Text,
  name: FileName,
  caption: Caption,
  file: attachments.File,
  media_type: Text,
}

// What an author wrote. Only the post that starts a topic has a title. Its figures are part of it,
// so whatever guards a post's words guards them too.
pub data Writing { title: Title? = none, text: Body, figures: List<Figure> = [] }

pub fn Writing.mentions(self) -> List<Code> {
  // The rules and the code both call this, so only this claim would notice a mistake in it.
  claim every code: Code { result.has(code) == @names(code) }

  figure_words = @figures.map(it => FigureWords { name: it.name, caption: it.caption })
  codes.mentioned_in_post(@title else "", @text, figure_words)
}

spec fn Writing.names(self, code: Code) -> Bool {
  codes.is_named_in(@text, code)
    or (@title is some(title) and codes.is_named_in(title, code))
    or any figure in @figures {
      codes.is_named_in(figure.caption, code) or codes.is_named_in(figure.name, code)
    }
}

// A topic goes by the id of the post that starts it, whose `depth` is 0. A post's public date isn't
// saved, since a copy could fall behind when a date or a tag changes.
pub data Post {
  topic_id: Text,
  parent_id: Text?,
  depth: Size,
  author_id: Text,
  tags: List<Code>,
  posted_at: Moment,
  is_edited: Bool = false,
}

data PostIndexes { topic: store.Index<Text>, parent: store.Index<Text> }

PostIndexes is store.Indexes<Text, Post> {
  fn add_keys(edit self, _id: Text, post: Post) {
    @topic.add(post.topic_id)
    if post.parent_id is some(parent_id) { @parent.add(parent_id) }
  }
}

pub type State {
  names: store.Table<Text, UserName> = store.Table(),  // by user id
  quakes: store.Table<Code, Quake> = store.Table(),
  date_changes: store.Table<(Text, Int), DateChange> = store.Table(),  // by code, and then in order
  posts: store.Table<Text, Post, store.InMemory, PostIndexes> = store.Table(),  // by id
  writings: store.Table<Text, Private<Writing>> = store.Table(),  // by post id, owned by the author
}

pub State is store.Tables

pub const database = saved_state.Database<State>.new()

// Users sign in with an email address that they've shown is theirs. Their session is in a cookie.
pub const store_options: saved_state.Options = saved_state.Options {
  members: members.Options {
    token_transport: :cookie,
    names: :confirmed_emails,
    top_role: Role.admin.rank(),  // So that an admin who leaves can be removed by another.
  },
}
