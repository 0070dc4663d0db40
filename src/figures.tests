// Figures, as the server saves and sends them.
import calls { Edit, ExportCall }
import tasks
import server/scenarios { anonymous, kill, start, wait }
import ../share/opening { Opening }
import ./account { joined, signed_in }
import ./helpers/forums { set_up_catalog }
import ./helpers/plot_files { Plot, arrivals, bytes_of, files_of, is_stored, labels_of, png }
import ./helpers/post_calls { adding, reply, seen, start_topic }
import ./helpers/quake_calls { day, set_date }
import ./helpers/reads {
  addresses, in_a_tab, is_missing, pictures, shown, tags_of, texts_in, titles,
}
import ./main { play }
import ./people { invited }
import ./posts { Label, NewPost, Wording }
import ./state { Body }
import ./threads { ShownFigure, ShownPost }
import ./topics { Search }

test "captions and file names tag a post, and only the team gets its figures" with scenarios {
  play(() => {
    (admin, ann, (bo, bo_id)) = (set_up_catalog(), joined("ann"), invited("bo"))
    topic = start_topic(ann, "Clear arrivals", "See the plots", plots: arrivals())
    asked = addresses(bo, topic)
    expect pictures(bo, asked) == bytes_of(arrivals())
    admin.send(Server.people.set_disabled(bo_id, true))
    if each(false, true) {
      kill()
      start([])
    }

    expect tags_of(ann, topic) == "S0173a S0173b S0235b"
    expect shown(admin, topic, "See the plots").figures.map(it => "{it.name}: {it.caption}")
      == ["run_S235b.png: Vertical component", "spectrum.jpg: S0173a/b compared"]
    expect pictures(admin, asked) == bytes_of(arrivals())
    expect asked.map(address => "{ann.get(address).header("content-type")}")
      == ["image/png", "image/jpeg"]
    expect asked.all(address => is_missing(anonymous(), address) and is_missing(bo, address))
  })
}

test "a figure opens at midnight with its post, which waits for those above" with scenarios {
  play(() => {
    (admin, plots) = (set_up_catalog(), [png("below.png")])
    set_date(admin, "S0235b", "2027-03-02")
    topic = start_topic(admin, "Wind", "top")
    id = reply(admin, reply(admin, topic, "S0235b"), "No quake here", plots: plots)
    [address] = addresses(admin, topic) else panic("there's one figure")
    wait(14h + 58m)
    expect is_missing(anonymous(), address) and addresses(anonymous(), topic).is_empty()

    // A public post's id doesn't unlock another post's figure.
    expect is_missing(anonymous(), address.replace(id, topic))
    wait(3m)
    expect pictures(anonymous(), addresses(anonymous(), topic)) == bytes_of(plots)
  })
}

test "a figure that's held again is missing, however a visitor asks for it" with scenarios {
  play(() => {
    admin = set_up_catalog()
    set_date(admin, "S0235b", "2027-03-01")
    topic = start_topic(admin, "Arrivals", "S0235b", plots: [png("plot.png")])
    [address] = addresses(anonymous(), topic) else panic("there's one figure")
    first = anonymous().get(address)
    expect first.header("cache-control") == "private, no-cache"

    // The store only sends a range to someone who says which file they have the rest of.
    resuming = anonymous().with_header("if-range", first.header("etag"))
    (visitor, status) = each(
      (anonymous(), 200),
      (in_a_tab(anonymous()), 200),
      (anonymous().with_header("range", "bytes=0-3"), 200),
      (resuming.with_header("range", "bytes=0-3"), 206),
      (resuming.with_header("range", "bytes=900-"), 416),
      (anonymous().with_header("if-none-match", first.header("etag")), 304),
      (anonymous().with_header("if-match", "\"another\""), 412),
    )

    expect visitor.get(address).status() == status
    set_date(admin, "S0235b", "2999-06-01")
    expect is_missing(visitor, address)
  })
}

test "a figure that's opened in a tab is on white, and its caption isn't taken for markup"
    with scenarios {
  play(() => {
    (ann, plot) = (joined("ann"), png("</title><b>.png", `"><b>`))
    [address] =
      addresses(ann, start_topic(ann, "Wind", "top", plots: [plot])) else panic("there's one")
    opened = in_a_tab(anonymous()).get(address)
    expect opened.body.contains("background: #fff")
      and opened.body.contains("<img src=\"{address}?picture\"")
    expect not opened.body.contains("<b>") and opened.header("cache-control").contains("no-store")

    as_an_img = anonymous().with_header("accept", "image/webp,image/*,*/*;q=0.8")
    expect as_an_img.get(each(address, "{address}?picture")).bytes() == plot.bytes
  })
}

test "each caption and file name is read for mentions on its own" with scenarios {
  play(() => {
    admin = set_up_catalog()
    plots = [png(",b.png", "/b <i>S173a</i>"), png("S0173a", "/c S0173a"), png("/d S02", "35b")]
    expect tags_of(admin, start_topic(admin, "Wind", "Wind during S0173a", plots: plots))
      == "S0173a"
  })
}

test "a file's first bytes decide its kind, and its name is kept as it was" with scenarios {
  play(() => {
    name: Str = each("plot.txt", "plot.html", "a\\b \"é\"\r\n%22/..", "", "é".repeat(200))
    ann = joined("ann")
    topic = start_topic(ann, "Wind", "top", plots: [png(name, "é".repeat(500))])
    expect shown(anonymous(), topic, "top").figures.map(figure => copy figure.name) == [name]
    answer = anonymous().get(addresses(ann, topic)[0])
    expect answer.header("content-type") == "image/png" and answer.bytes() == png(name).bytes
    expect not answer.header_text.contains("attachment")
      and not answer.header_text.contains("S9999z")
  })
}

test "one file that isn't a PNG or a JPEG refuses the whole post" with scenarios {
  play(() => {
    ann = joined("ann")
    contents: Str =
      each(`<svg xmlns="http://www.w3.org/2000/svg"/>`, "GIF89a....", "%PDF-1.7\n", "")
    plots = [png("good.png"), Plot { ..png("plot.png"), bytes: concat([contents]) }]
    expect start_topic(ann, "Wind", "top", plots: plots) fails e
      and e.message == "“plot.png” isn't a PNG or a JPEG."
    wait(1m)
    expect ann.send(Server.topics.list(Search {})).topics.is_empty() and not is_stored("good.png")
  })
}

test "figures aren't saved for a visitor, without their labels, or if the date isn't as expected"
    with scenarios {
  play(() => {
    (ann, plots) = (joined("ann"), [png("S1300a.png")])
    topic = start_topic(ann, "Wind", "top")
    (sender, due, labels, reason) = each(
      (anonymous(), Opening.undated, labels_of(plots), "sign in"),
      (ann, Opening.undated, List<Label>(), "one file and one caption"),
      (ann, Opening.undated, labels_of(plots) + labels_of(plots), "one file and one caption"),
      (ann, Opening.at_once, labels_of(plots), "has just changed"),
    )

    post = NewPost { text: "Hi" }
    expect sender.send(
      Server.posts.add_with_figures(topic, due, [], post, labels, files_of(plots))
    ) fails e and e.message.lower_ascii().contains(reason)
    wait(1m)
    expect texts_in(ann, topic) == ["top"] and not is_stored("S1300a.png")
  })
}

test "figures that take minutes to send are saved once, even if they're sent again" with scenarios {
  play(() => {
    (ann, plots) = (joined("ann"), [png("plot.png")])
    topic = start_topic(ann, "Wind", "top")
    same_call = ann.with_header("idempotency-key", "k1").with_slow_body(3m).with_timeout(5m)
    post = NewPost { text: "once" }
    posting =
      Server.posts.add_with_figures(topic, :at_once, [], post, labels_of(plots), files_of(plots))
    _ = same_call.send(posting)
    kill()
    start([])
    _ = same_call.send(posting)
    expect pictures(anonymous(), addresses(ann, topic)) == bytes_of(plots)
  })
}

test "a post is saved with all its figures or not at all, whenever the power fails" with scenarios {
  set_time_limit(3m)
  play(() => {
    (ann, plots) = (joined("ann"), [png("a.png"), png("b.png")])
    topic = start_topic(ann, "Wind", "top")
    post = NewPost { text: "leaf" }
    posting =
      Server.posts.add_with_figures(topic, :at_once, [], post, labels_of(plots), files_of(plots))
    answer = simulate(only: [:crash, :power_loss], () => ann.post_call(posting))
    wait(1m)
    is_saved = texts_in(ann, topic).size == 2
    expect is_saved or answer.end is not :status(200)
    expect pictures(ann, addresses(ann, topic)) == if is_saved { bytes_of(plots) } else { [] }
  })
}

test "a deleted post's figure is gone for everyone, and from the disk" with scenarios {
  play(() => {
    (admin, ann) = (signed_in("admin"), joined("ann"))
    topic = start_topic(ann, "Wind", "top", plots: [png("stays.png")])
    _ = reply(ann, topic, "leaf", plots: [png("goes.png")])
    asked = addresses(ann, topic)
    expect is_stored("goes.png")
    each(ann, admin).send(Server.posts.delete(seen(shown(ann, topic, "leaf"))))
    expect [ann, admin, anonymous()].all(reader => is_missing(reader, asked[1]))
    wait(1m)
    expect not is_stored("goes.png") and ann.get(asked[0]).bytes() == png("stays.png").bytes
  })
}

test "a search finds words in the captions and file names that its reader may see" with scenarios {
  play(() => {
    admin = set_up_catalog()
    _ = start_topic(admin, "Clear arrivals", "See the plots", plots: arrivals())
    wind = start_topic(admin, "Wind", "top", plots: [png("gust.png", "Vertical")])
    _ = reply(admin, wind, "S0235b", plots: [png("secret.png", "Olivine")])
    expect titles(admin, Search { words: "vertical spectrum.jpg" }) == ["Clear arrivals"]
    expect titles(admin, Search { words: "olivine secret.png" }) == ["Wind"]
    expect titles(anonymous(), Search { words: each("vertical", "gust.png") }) == ["Wind"]
    expect titles(anonymous(), Search { words: each("vertical spectrum.jpg", "olivine", "secret") })
      .is_empty()
  })
}

// ## Changing figures

type Change = add_one | remove_one | recaption

// The call that makes this change to a reply, as the page would from what it was shown.
fn changing(post: ShownPost, change: Change, due: Opening) -> ExportCall<Wording> {
  was = Wording { text: Body(post.text), figures: post.figures }
  var now = copy was
  match change {
    :add_one => return adding(post, [png("added.png")], due)
    :remove_one => _ = now.figures.pop()
    :recaption => now.figures[0].caption = "Recaptioned"
  }

  Server.posts.revise(post.id, due, Edit.of(was, now))
}

fn captions_in(post: ShownPost) -> List<Text> {
  post.figures.map(figure => "{figure.name}: {figure.caption}")
}

test "a figure that names a quake holds its post until it's removed and the tag is taken off"
    with scenarios {
  play(() => {
    (admin, ann) = (set_up_catalog(), joined("ann"))
    topic = start_topic(ann, "Wind", "top")
    _ = reply(ann, topic, "About S0173a", plots: [png("first.png")])
    (twins, due) = ([png("S0173a,b.png", "Twins")], Opening.on(day("2999-01-01")))
    expect ann.send(
      adding(shown(ann, topic, "About S0173a"), twins, :on(day("2027-02-01")))
    ) fails e and e.message.contains("has just changed")

    _ = ann.send(adding(shown(ann, topic, "About S0173a"), twins, due))
    (post, asked) = (shown(ann, topic, "About S0173a"), addresses(ann, topic))
    expect post.is_edited and captions_in(post) == ["first.png: A plot", "S0173a,b.png: Twins"]
    admin.send(Server.posts.retag(seen(post), due, []))
    expect asked.all(address => is_missing(anonymous(), address))

    _ = ann.send(changing(post, :remove_one, due))
    expect [ann, admin, anonymous()].all(reader => is_missing(reader, asked[1]))
    wait(1m)
    expect not is_stored("S0173a,b.png") and is_missing(anonymous(), asked[0])

    admin.send(Server.posts.retag(seen(shown(admin, topic, post.text)), :on(day("2027-02-01")), []))
    expect anonymous().get(asked[0]).bytes() == png("first.png").bytes
  })
}

test "only its author changes a post's figures, and that's an edit" with scenarios {
  play(() => {
    (ann, change) = (joined("ann"), each(Change.all))
    topic = start_topic(ann, "Wind", "top")
    _ = reply(ann, topic, "leaf", plots: [png("a.png"), png("b.png")])
    post = shown(ann, topic, "leaf")
    for other in [joined("bo"), invited("mia", :manager).0, signed_in("admin")] {
      expect other.send(changing(post, change, :at_once)) fails e and e.kind is :forbidden
    }

    _ = ann.send(adding(post, [], :at_once))
    expect shown(ann, topic, "leaf") == post

    _ = ann.send(changing(post, change, :at_once))
    expect shown(ann, topic, "leaf").is_edited
    expect captions_in(shown(ann, topic, "leaf")).join(", ") == match change {
      :add_one => "a.png: A plot, b.png: A plot, added.png: A plot"
      :remove_one => "a.png: A plot"
      :recaption => "a.png: Recaptioned, b.png: A plot"
    }

    // An edit from a screen that hasn't had that change doesn't undo it.
    expect ann.send(changing(post, each(Change.all), :at_once)) fails e
      and e.code == "changed_elsewhere"
  })
}

test "an edit can't reorder, repeat, rename or borrow a figure" with scenarios {
  play(() => {
    ann = joined("ann")
    topic = start_topic(joined("bo"), "Wind", "top", plots: [png("bo.png")])
    id = reply(ann, topic, "leaf", plots: [png("a.png"), png("b.png")])
    post = shown(ann, topic, "leaf")
    (was, first, second) =
      (Wording { text: "leaf", figures: post.figures }, post.figures[0], post.figures[1])
    shuffled = Wording { ..was, figures: [second, ShownFigure { ..first, name: "c.png" }, second] }
    expect ann.send(Server.posts.revise(id, :at_once, Edit.of(was, shuffled))) == was

    borrowing = Wording { ..was, figures: shown(ann, topic, "top").figures }
    expect ann.send(Server.posts.revise(id, :at_once, Edit.of(was, borrowing))) fails e
      and e.message.contains("“bo.png” is no longer in this post")
    expect shown(ann, topic, "leaf") == post
  })
}

test "an edit whose new figure is refused saves nothing, and one can swap a fourth figure"
    with scenarios {
  play(() => {
    ann = joined("ann")
    topic = start_topic(ann, "Wind", "top")
    id = reply(ann, topic, "leaf", plots: [png("a"), png("b"), png("c"), png("d")])
    post = shown(ann, topic, "leaf")
    was = Wording { text: "leaf", figures: post.figures }
    swapping = Edit.of(was, Wording { text: "new", figures: post.figures[1..] })
    (refused, reason) = each(
      ([png("e"), png("f")][..], "A post can have up to four figures."),
      ([Plot { ..png("e"), bytes: concat(["GIF89a"]) }][..], "“e” isn't a PNG or a JPEG."),
    )

    expect ann.send(
      Server.posts.revise_with_figures(
        id,
        :at_once,
        swapping,
        labels_of(refused),
        files_of(refused),
      )
    ) fails e and e.message == reason
    wait(1m)
    expect shown(ann, topic, "leaf") == post and is_stored("a") and not is_stored("e")

    plots = [png("e")]
    _ = ann.send(
      Server.posts.revise_with_figures(id, :at_once, swapping, labels_of(plots), files_of(plots))
    )
    expect pictures(ann, addresses(ann, topic))
      == bytes_of([png("b"), png("c"), png("d"), png("e")])
  })
}

test "a retag or a deletion is refused if a figure has changed since it was shown" with scenarios {
  play(() => {
    (admin, ann) = (signed_in("admin"), joined("ann"))
    topic = start_topic(ann, "Wind", "top", picked: ["S1300a"])
    _ = reply(ann, topic, "leaf", plots: [png("a.png")])
    (top, leaf) = (shown(admin, topic, "top"), shown(admin, topic, "leaf"))
    _ = ann.send(changing(leaf, each(Change.all), :undated))
    expect admin.send(Server.posts.retag(seen(top), :at_once, [])) fails e
      and e.code == "changed_elsewhere"
    expect admin.send(Server.posts.delete(seen(leaf))) fails e and e.code == "changed_elsewhere"
  })
}

test "a new figure that races with a retag is never opened unseen" with scenarios {
  play(() => {
    (admin, ann) = (signed_in("admin"), joined("ann"))
    topic = start_topic(ann, "Wind", "top", picked: ["S1300a"])
    _ = reply(ann, topic, "leaf")
    racers = [
      admin.new_call(Server.posts.retag(seen(shown(admin, topic, "top")), :at_once, [])),
      ann.new_call(changing(shown(ann, topic, "leaf"), :add_one, :undated)),
    ]

    first = each(0, 1)
    simulate(only: [], () => {
      replies = tasks.map_index(2, i => racers[(first + i) % 2].send())
      expect replies.count(answer => answer.status() == 200) == 1
      expect addresses(ann, topic).all(address => is_missing(anonymous(), address))
    })
  })
}
