// Sending the pictures in posts.
part privacy/figures

import error
import markup
import server/attachments
import server/backend { Request }
import server/http
import server/page
import ./state { database, Figure, State, Viewer }

// Access is checked first, so a held figure gets the same answer as one that never existed, even
// when it's asked for by a range, or only to see whether a copy is still good.
pub fn send(
  asker: http.IfSignedIn<Text>,
  edit out: http.Stream,
  request: Request,
  post_id: Str,
  id: Str,
) {
  now = Clock.now()
  figure = database.read(request, db => find(asker.caller, db, now, post_id, id))
    else fail error.not_found()
  if request.accepts([figure.media_type, "text/html"]) == "text/html" {
    answer = page.html(200, at_full_size(post_id, figure))
    out.send(answer.header("cache-control", "no-store").header("vary", "accept"))
    return
  }

  folder = database.upload_folder()
  attachments.show(request, folder, figure.file, figure.media_type, edit out, name: figure.name)
}

fn find(
  caller: http.PublicCaller<Text>?,
  db: State,
  now: Moment,
  post_id: Str,
  id: Str,
) -> Figure? {
  db.figure(Viewer.of_caller(caller, now), post_id, id)
}

// This is for a browser that opens a figure's address in a tab. By itself, Chrome would show a
// transparent plot in black on black. The query only keeps the picture's address apart from the
// tab's.
fn at_full_size(post_id: Str, figure: Figure) -> Html {
  """
    <!doctype html>
    <meta charset="utf-8">
    <title>{figure.name}</title>
    <body style="margin: 0; background: #fff">
    <img src="/figures/{post_id}/{figure.id}?picture" alt="{figure.caption}">
    """
}
