// The figures on a quake's screen. Their total and their order start from the posts that the viewer
// may read, so neither can give a held figure away.
part privacy/gallery

import server/backend { Now, User }
import ../share/codes { Code }
import ../share/opening { Opening }
import ./paging
import ./state { State, Viewer, WholePost }
import ./threads { ShownFigure }

const page_size = 12

// `author` and `opening` are its post's.
pub data Exhibit {
  figure: ShownFigure,
  topic_id: Text,
  post_id: Text,
  author: Text,
  opening: Opening,
}

pub data Gallery { exhibits: List<Exhibit>, total: Size, page: Size, page_count: Size }

// The figures of the posts that are tagged with a quake, newest post first. A page that's out of
// range gives the nearest one.
export query get(user: User?, db: State, now: Now, code: Code, page: Int) -> Gallery by anyone {
  gallery_of(db.whole_posts_about(Viewer(user, now), code), page)
}

pub fn gallery_of(posts: [WholePost], wanted_page: Int) -> Gallery {
  all = posts.sorted_by(whole => whole.found.post.posted_at).reversed().flat_map(exhibits_of)
  page = paging.nearest_page(wanted_page, all.size, page_size)
  exhibits = all[page.start..page.end]
  Gallery { exhibits, total: all.size, page: page.number, page_count: page.count }
}

fn exhibits_of(whole: WholePost) -> List<Exhibit> {
  WholePost { found, signed } = whole
  signed.writing.figures.map(figure => Exhibit {
    figure: threads.shown_figure(figure),
    topic_id: found.post.topic_id,
    post_id: found.id,
    author: signed.author,
    opening: found.opening,
  })
}
