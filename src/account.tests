// Scenes get their users from `joined` and `signed_in`, and from people.tests.
import tasks
import test_tabs { BrowserTab, css, open_tab }
import server/scenarios {
  Checkpoint, TestClient, anonymous, as_user, becomes_true, checkpoint, last_as_reply, wait,
}
import ./helpers/post_calls { reply, start_topic }
import ./main { play }
import ./people { invited }
import ./reset
import ./threads

// `Server.FILE.NAME(…)` makes the call that the page would. A client's `send` sends it and returns
// the result, or fails as it would on the page. `post_call` returns the whole reply.
pub fn joined(name: Str) -> TestClient { invited(name).0 }

// Returns the code in the newest mail to them, which starts with that or with a link that ends in
// it.
pub fn mailed_code(name: Str, since: Checkpoint) -> Text {
  to_them: Text = "MAIL {name.lower_ascii()}@example.com"
  expect becomes_true(20s, () => not since.outgoing_calls(to_them).is_empty())
  line = copy last_as_reply(since.outgoing_calls(to_them)).body.lines()[0]
  Text(line.cut('#').1 else line)
}

// The settings in `play` add an admin, who is `signed_in("admin")`.
pub fn signed_in(name: Str) -> TestClient {
  signing_in = Server.account.sign_in("{name}@example.com", "a-password")
  as_user(name).with_login(anonymous().post_call(signing_in))
}

pub fn sign_in_by_form(tab: BrowserTab, name: Str, password: Str) {
  tab.type("Email", "{name}@example.com")
  tab.type("Password", password)
  tab.click("Sign in")
}

test "signing in takes the right password, which its owner can change" with scenarios, test_tabs {
  play(() => {
    (_, tab) = (joined("ann"), open_tab("/sign-in"))
    sign_in_by_form(tab, "ann", "a-wrong-one")
    expect tab.is_visible("Those details don't match an account.")
    sign_in_by_form(tab, "ann", "a-password")
    tab.visit("/account")
    tab.type("Current password", "a-password")
    tab.type("New password", "another-password")
    tab.click("Change password")
    expect tab.is_visible("Your password has been changed.")
  })
}

test "nobody gets an account without an invitation" with scenarios {
  play(() => {
    inviting = Server.people.invite("Mal", "mal@example.com", :scientist)
    expect anonymous().send(inviting) fails e and e.kind is :signed_out
    expect joined("ann").send(inviting) fails e and e.kind is :forbidden

    // Asking to reset a password doesn't make an account either.
    since = checkpoint()
    anonymous().send(Server.reset.send_link("mal@example.com"))
    wait(1m)
    expect since.outgoing_calls("MAIL mal@example.com").is_empty()
  })
}

test "someone's posts are signed with the name that they choose" with scenarios, test_tabs {
  play(() => {
    admin = signed_in("admin")
    topic = start_topic(admin, "Wind", "top")
    tab = admin.open_tab("/account")
    tab.type("Name", "Mira Okafor")
    tab.click("Save name")
    expect anonymous().send(Server.threads.get(topic)).posts[0].author == "Mira Okafor"
  })
}

fn rename_to(person: TestClient, name: UserName) {
  _ = person.send(Server.account.rename(Edit.of(person.send(Server.account.my_name()), name)))
}

test "nobody can sign as a colleague, even one who has left" with scenarios, test_tabs {
  play(() => {
    ((ann, ann_id), bo) = (invited("ann"), joined("bo"))
    rename_to(ann, "Ann")
    topic = start_topic(ann, "Wind", "top")
    _ = reply(bo, topic, "I take it all back")
    signed_in("admin").send(Server.people.set_disabled(ann_id, each(false, true)))

    tab = bo.open_tab("/account")
    tab.type("Name", each("Ann", " ANN\u{200b}"))
    tab.click("Save name")
    expect tab.has_text(css("main"), "Someone on the team has that name")
    authors = anonymous().send(Server.threads.get(topic)).posts.map(post => copy post.author)
    expect authors == ["Ann", "bo"]
  })
}

test "a name that gives a quake away, or is drawn backwards, is refused" with scenarios {
  play(() => {
    (name, reason) = each(("Bo (S0002a lead)", "quake's code"), ("\u{202e}nimdA", "reorders"))
    expect rename_to(joined("bo"), UserName(name)) fails e and e.message.contains(reason)
  })
}

test "a name that's disguised as a colleague's, or can't be seen at all, is refused"
    with scenarios {
  play(() => {
    bo = joined("bo")
    name = each("A\u{501}min", "\u{13aa}dmin", "Adrnin", "Adm|n", "\u{251}dmin", "\u{3164}")
    expect rename_to(bo, UserName(name)) fails e and e.kind is :invalid
  })
}

test "of two people who ask for one name at once, only one gets it" with scenarios {
  play(() => {
    racers = [joined("ann"), joined("bo")]
    renames = [UserName("ann"), UserName("bo")].map(was => Edit.of(was, UserName("Cy")))
    simulate(only: [], () => {
      replies = tasks.map_index(2, i => racers[i].post_call(Server.account.rename(renames[i])))
      expect replies.map(answer => answer.status()).sorted() == [200, 400]
      for i, racer in racers {
        expect (racer.send(Server.account.my_name()) == "Cy") == (replies[i].status() == 200)
      }
    })
  })
}
