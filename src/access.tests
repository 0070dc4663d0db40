import calls { Edit }
import server/access_test { Customer }
import server/scenarios { TestClient, anonymous }
import server/two_worlds
import ./account { joined, signed_in }
import ./gallery
import ./helpers/forums { staggered_topic }
import ./helpers/plot_files { Plot, files_of, labels_of, png }
import ./helpers/post_calls { adding, reply, revise_reply, seen, start_topic }
import ./helpers/quake_calls { add_dated_quake, day, details_with, set_date }
import ./helpers/reads { addresses, in_a_tab, shown }
import ./main { play }
import ./people { invited }
import ./quakes
import ./releases
import ./state { Body, Title }
import ./topics { Search, Shelf }
import ./posts { NewPost, Wording }
import ./threads { ShownFigure }

// This fails if a scientist can change what's another's, or use what's only for a data manager. It
// finds each export by itself. What the whole team is meant to share is listed here.
test "each route keeps users apart" with scenarios {
  set_time_limit(5m)
  access_test.run(play, set_up_users, [
    :shared("/_calls/reset/*"),
    :shared("/_calls/quakes/list /_calls/quakes/get"),
    :shared("/_calls/posts/forecast /_calls/posts/add /_calls/posts/add_with_figures"),
    :shared("/_calls/gallery/* /figures/*"),
    :shared("/_calls/threads/*"),
    :shared("/_calls/topics/*"),
  ])
}

// The test above lets a `:shared` route send anything. Each of the next ones plays a scene twice,
// changing only a secret, and fails if any route then sends an outsider something different.

test "nothing that a visitor asks for reveals a post that's held back" with scenarios {
  set_time_limit(5m)
  secret = each("a topic", "a tagged reply", "a reply below a hidden one")
  two_worlds.run(play, worlds => {
    (admin, ann, bo) = (signed_in("admin"), joined("ann"), joined("bo"))
    topic = staggered_topic(admin, ann)
    due = Opening.on(day("2027-03-02"))
    posting = match secret {
      "a topic" =>
        Server.posts.add(none, due, [], NewPost { title: "S0002a", text: "olivine S0001a" })
      "a tagged reply" => Server.posts.add(shown(ann, topic, "beside").id, due, [], NewPost {
        text: "olivine S0002a",
      })
      else => Server.posts.add(shown(ann, topic, "second").id, due, [], NewPost { text: "olivine" })
    }

    _ = worlds.secretly(owner: bo, outsiders: [anonymous()], () => bo.post_call(posting))

    // A later post's id mustn't show that one was skipped.
    _ = reply(ann, topic, "afterwards")
    look_around(anonymous())
  })
}

type HiddenChange = edit_reply | edit_title | retag | delete_reply | delete_topic | rename_author

test "nothing that a visitor asks for reveals a change to a post that's held back" with scenarios {
  set_time_limit(5m)
  secret = each(HiddenChange.all)
  two_worlds.run(play, worlds => {
    (admin, bo) = (signed_in("admin"), joined("bo"))
    topic = staggered_topic(admin, admin)
    (own_topic, own_reply) = (start_topic(bo, "S0002a", "top"), reply(bo, topic, "S0002a"))
    _ = reply(admin, topic, "/topics/{own_topic} /topics/{topic}#post-{own_reply}")
    (seen_topic, seen_reply) = (seen(shown(bo, own_topic, "top")), seen(shown(bo, topic, "S0002a")))
    rewording = Edit.of(Wording { text: "S0002a" }, Wording { text: "olivine S0001a" })
    retitling =
      Edit.of(Wording { title: "S0002a", text: "top" }, Wording { title: "olivine", text: "top" })

    due = Opening.on(day("2027-03-02"))
    _ = worlds.secretly(owner: bo, outsiders: [anonymous()], () => match secret {
      :edit_reply => bo.post_call(Server.posts.revise(own_reply, due, rewording))
      :edit_title => bo.post_call(Server.posts.revise(own_topic, due, retitling))
      :retag => bo.post_call(Server.posts.retag(seen_reply, :undated, ["S0001a", "S0004a"]))
      :delete_reply => bo.post_call(Server.posts.delete(seen_reply))
      :delete_topic => bo.post_call(Server.posts.delete(seen_topic))
      :rename_author => bo.post_call(Server.account.rename(Edit.of("bo", "Olivine")))
    })

    look_around(anonymous(), [topic, own_topic, own_reply])
  })
}

type FigureSecret = new_reply | new_figure | new_caption | removal | held_again

test "nothing that a visitor asks for reveals a figure that's held back" with scenarios {
  set_time_limit(5m)
  secret = each(FigureSecret.all)
  two_worlds.run(play, worlds => {
    (admin, bo) = (signed_in("admin"), joined("bo"))
    topic = staggered_topic(admin, admin)
    text: Str = if secret is :held_again { "S0001a!" } else { "S0001a and S0002a" }
    id = reply(bo, topic, text, plots: [png("olivine.png")])
    (post, asked) = (shown(bo, topic, text), addresses(bo, topic))
    look_at_figures(anonymous(), asked)

    (due, plots) = (Opening.on(day("2027-03-02")), [png("S0002a.png", "Olivine in S0001a")])
    was = Wording { text: Body(text), figures: post.figures }
    recaptioned = Wording { ..was, figures: [ShownFigure { ..was.figures[0], caption: "Olivine" }] }
    (words, labels, files) = (NewPost { text: "Look" }, labels_of(plots), files_of(plots))
    _ = worlds.secretly_either(
      owner: bo,
      outsiders: [anonymous()],
      () => match secret {
        :new_reply =>
          bo.post_call(Server.posts.add_with_figures(topic, due, [], words, labels, files))
        :new_figure | :held_again => bo.post_call(adding(post, plots, due))
        :new_caption => bo.post_call(Server.posts.revise(id, due, Edit.of(was, recaptioned)))
        :removal =>
          bo.post_call(Server.posts.revise(id, due, Edit.of(was, Wording { text: was.text })))
      },
      () => bo.post_call(Server.posts.delete(seen(post))),
    )

    // A later figure's address and etag mustn't show that a file was stored, even the same one.
    _ = reply(admin, topic, "S0001a", plots: [Plot { ..png("later.png"), bytes: plots[0].bytes }])
    look_at_figures(anonymous(), asked + addresses(anonymous(), topic))
    look_around(anonymous(), [topic, id])
  })
}

fn look_at_figures(visitor: TestClient, asked: [Text]) {
  for address in asked {
    _ = visitor.get(address)
    _ = in_a_tab(visitor).get(address)
    _ = visitor.with_header("range", "bytes=0-3").get(address)
    _ = visitor.with_header("if-none-match", "*").get(address)
  }
}

type HoldingAgain = by_edit | by_retag | by_later_date

test "a post that was public and is held again looks as if it had been deleted" with scenarios {
  set_time_limit(5m)
  (how, is_reply) = (each(HoldingAgain.all), each(true, false))
  two_worlds.run(play, worlds => {
    (admin, bo) = (signed_in("admin"), joined("bo"))
    topic = staggered_topic(admin, admin)
    add_dated_quake(admin, "S0004a", "2027-03-01")
    was = Wording { title: if is_reply { none } else { "Core" }, text: "olivine S0004a" }
    id = if is_reply { reply(bo, topic, was.text) } else { start_topic(bo, "Core", was.text) }
    _ = reply(admin, topic, "/topics/{id} /topics/{topic}#post-{id}")
    current = seen(shown(anonymous(), if is_reply { topic } else { id }, was.text))
    look_around(anonymous(), [topic, id])

    // Visitors may tell that a release was taken back, so that happens in both worlds.
    if how is :by_later_date { set_date(admin, "S0004a", "2027-03-02") }
    due = Opening.on(day("2027-03-02"))
    naming = Edit.of(was, Wording { ..was, text: "olivine S0002a" })
    _ = worlds.secretly_either(
      owner: bo,
      outsiders: [anonymous()],
      () => match how {
        :by_edit => bo.post_call(Server.posts.revise(id, due, naming))
        :by_retag => bo.post_call(Server.posts.retag(current, due, ["S0002a"]))
        :by_later_date => bo.post_call(Server.threads.get(id))
      },
      () => bo.post_call(Server.posts.delete(current)),
    )

    look_around(anonymous(), [topic, id])
  })
}

test "nothing that a visitor asks for reveals an unreleased quake, or its date" with scenarios {
  set_time_limit(5m)
  secret = each("the quake", "its date", "another's summary")
  two_worlds.run(play, worlds => {
    admin = signed_in("admin")
    _ = staggered_topic(admin, admin)
    details = copy admin.send(Server.quakes.list())[0].details
    moving = calls.Seen.of(admin.send(Server.releases.plan(["S0002a"], day("2027-09-01"))))
    _ = admin.send(Server.quakes.amend("S0001a", Edit.of(details, details_with(""))))
    naming = Edit.of(details_with(""), details_with("Twin of S0002a, the M4.7"))
    _ = worlds.secretly(owner: admin, outsiders: [anonymous()], () => {
      if secret == "its date" { return admin.post_call(Server.releases.set_dates(moving)) }
      if secret == "another's summary" {
        return admin.post_call(Server.quakes.amend("S0001a", naming))
      }

      admin.post_call(Server.quakes.add("S0004a", details))
    })

    look_around(anonymous())
  })
}

// These are the reads whose arguments the test can't make up by itself.
fn look_around(visitor: TestClient, post_ids: [Text] = []) {
  for id in post_ids { _ = visitor.post_call(Server.threads.get(id)) }
  for code in [Code("S0001a"), Code("S0002a"), Code("S0004a")] {
    _ = visitor.post_call(Server.quakes.get(code))
    _ = visitor.post_call(Server.gallery.get(code, 1))
    _ = visitor.post_call(Server.topics.list(Search { quake: code }))
  }

  for shelf in Shelf.all {
    for words in ["", "olivine", "bo", "s0002a"] {
      _ = visitor.post_call(Server.topics.list(Search { words, shelf }))
    }
  }
}

test "only a data manager can tell what a scientist's email address is" with scenarios {
  set_time_limit(5m)
  two_worlds.run(play, worlds => {
    (admin, (bo, _)) = (signed_in("admin"), invited("bo"))
    _ = worlds.secretly_either(
      owner: admin,
      outsiders: [bo, anonymous()],
      () => admin.post_call(Server.people.invite("Ann", "ann@example.com", :scientist)),
      () => admin.post_call(Server.people.invite("Ann", "amy@example.com", :scientist)),
    )
  })
}

// List what a lower role may use after `except`, so that a route that's added later is refused too.
const only_for_admins = """
  /_calls/people/* except /_calls/people/list /_calls/people/invite /_calls/people/withdraw
  /_calls/people/set_disabled
  """

// This is called for each of two users, on one server. If the test can't make an export work, it
// prints a line to add here, and a release waits for that.
fn set_up_users(name: Str) -> Customer {
  (user, signed_out, admin) = (joined(name), joined("old-{name}"), signed_in("admin"))
  expect signed_out.post("/_calls/sign_out", "").status() == 204
  ((clerk, _), (leaver, leaver_id)) =
    (invited("clerk-{name}", :manager), invited("left-{name}", :manager))
  change_own_posts(user, name)
  change_own_figures(user, name)
  change_dated_post(admin, user)
  Customer {
    people: [user],
    staff: [copy admin, copy clerk],  // They may see every user's data.
    staff_only: [
      "/_calls/people/*",
      "/_calls/quakes/* except /_calls/quakes/list /_calls/quakes/get",
      "/_calls/releases/*",
      "/_calls/holds/*",
    ],
    refused: [(signed_out, "/_calls/account/my_name"), (clerk, only_for_admins)],
    leavers: [(leaver, admin.new_call(Server.people.set_disabled(leaver_id, true)))],
  }
}

// The test copies these requests, which it can't make up by itself.
fn change_own_posts(author: TestClient, name: Str) {
  topic = start_topic(author, "A topic by {name}", "top")
  revise_reply(author, reply(author, topic, "draft"), "draft", "final", :at_once)
  author.send(Server.posts.retag(seen(shown(author, topic, "final")), :at_once, []))
  author.send(Server.posts.retag(seen(shown(author, topic, "final")), :undated, ["S1300a"]))
  revise_reply(author, shown(author, topic, "final").id, "final", "held", :undated)
  author.send(Server.posts.retag(seen(shown(author, topic, "held")), :undated, [
    "S1300a", "S1301a",
  ]))
  author.send(Server.posts.delete(seen(shown(author, topic, "held"))))

  was = Wording { title: Title("A topic by {name}"), text: "top" }
  retitling = Edit.of(was, Wording { ..was, title: Title("Still by {name}") })
  _ = author.send(Server.posts.revise(topic, :at_once, retitling))
}

fn change_own_figures(author: TestClient, name: Str) {
  topic = start_topic(author, "Plots by {name}", "top")
  _ = reply(author, topic, "S1300a", plots: [png("{name}.png", "A plot by {name}")])
  _ = author.send(adding(shown(author, topic, "S1300a"), [png("more by {name}.png")], :undated))
  expect author.get(addresses(author, topic)[0]).status() == 200
  expect author.send(Server.gallery.get("S1300a", 1)).total > 0
}

fn change_dated_post(manager: TestClient, author: TestClient) {
  code = Code("S010{manager.send(Server.quakes.list()).size}a")
  add_dated_quake(manager, code, "2027-06-01")
  amending = Edit.of(details_with("Near Cerberus"), details_with("Deep"))
  _ = manager.send(Server.quakes.amend(code, amending))

  (topic, due) = (start_topic(author, code, "top"), Opening.on(day("2027-06-01")))
  revise_reply(author, reply(author, topic, "draft"), "draft", "final", due)
  author.send(Server.posts.retag(seen(shown(author, topic, "final")), due, [code]))
}
