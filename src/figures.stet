// Sending the pictures in posts.
import error
import server/attachments
import server/backend { Request }
import server/http
import ./state { database, State, Viewer }

// Access is checked first, so a held figure gets the same answer as one that never existed, even
// when it's asked for by a range, or only to see whether a copy is still good.
pub fn send(
  asker: http.IfSignedIn<Text>,
  edit out: http.Stream,
  request: Request,
  post_id: Str,
  id: Str,
) {
  viewer = Viewer.of_caller(asker.caller, Clock.now())
  figure = database.read(request, db => db.figure(viewer, post_id, id)) else fail error.not_found()
  folder = database.upload_folder()
  attachments.show(request, folder, figure.file, figure.media_type, edit out, name: figure.name)
}
