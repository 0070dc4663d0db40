// Tagging a quake by hand, under "Also about".
import test_tabs { BrowserTab, css }
import server/scenarios { wait }
import ./account { signed_in }
import ./helpers/form_steps { attach, choose_for, replying }
import ./helpers/forums { UnreleasedForum, unreleased_catalog, unreleased_forum }
import ./helpers/plot_files { png }
import ./helpers/quake_calls { add_quake }
import ./helpers/reads { is_hidden, saved_in }
import ./main { play }
import ./state { Summary }

const pick_or_clear = "Nothing was saved. Under “Also about”, pick a quake or clear the field."

fn says_to_pick(tab: BrowserTab) -> Bool { tab.screen().contains(pick_or_clear) }

// ## Text that isn't picked

test "a post is refused until the quake that's typed has been picked" with scenarios, test_tabs {
  play(() => {
    (forum, field) = (unreleased_forum(), each("Your reply", "First post"))
    tab = if field == "Your reply" {
      replying(forum.ann, forum.arrivals)
    } else {
      forum.ann.open_tab("/new")
    }

    if field == "First post" { tab.type("Title", "Like S0173a") }
    if each(false, true) { attach(tab, [png("plot.png")]) }
    tab.type("Also about", "S0235b")
    tab.type(field, "A deep one")
    for _ in 0..2 {
      tab.click("Post to the team")
      expect says_to_pick(tab)
      expect tab.value("Also about") == "S0235b" and tab.value(field) == "A deep one"
      expect forum.ann.open_tab("/").texts(css(".topic h3")) == ["Wind noise", "Clear arrivals"]
    }

    tab.type("Also about", "S0235b")
    tab.click("S0235b Near Cerberus")
    tab.click("Post to the team")
    expect tab.texts(css(".opening")).last() == "Opens Jul 1, 2027"
    expect tab.texts(css(".thread > li:last-child .quake-code")).last() == "S0235b"
  })
}

test "tags aren't saved until the quake that's typed has been picked" with scenarios, test_tabs {
  play(() => {
    forum = unreleased_forum()
    tab = forum.ann.open_tab("/topics/{forum.wind}")
    choose_for(tab, "ann", "Change tags")
    tab.type("Also about", "S0235b")
    tab.click(css("dialog h2"))
    tab.click("Save tags")
    expect tab.has_text(css("dialog form"), pick_or_clear) and tab.value("Also about") == "S0235b"

    tab.type("Also about", "S0235b")
    tab.click("S0235b Near Cerberus")
    tab.click("Save tags")
    expect not tab.is_visible("Save tags") and is_hidden(forum.wind)
  })
}

test "Enter after something that isn't a code saves nothing and tags nothing"
    with scenarios, test_tabs {
  play(() => {
    forum = unreleased_forum()
    tab = replying(forum.ann, forum.arrivals)
    for typed in ["S235b", "S0235b, S0240a", "xyz"] {
      tab.type("Also about", typed)
      tab.press("enter")
      expect saved_in(forum.ann, forum.arrivals).size == 1 and tab.count(css(".chip")) == 0
      tab.click("Post to the team")
      expect says_to_pick(tab) and tab.value("Also about") == typed
    }

    tab.type("Also about", each("", "   "))
    tab.click("Your reply")
    tab.click("Post to the team")
    expect saved_in(forum.ann, forum.arrivals) == ["top S0173a 2027-04-01", "leaf 2027-04-01"]
  })
}

type Entry = whole | mixed_case | unlisted | short | part | two | words | spaces | nothing

table typed_for(entry: Entry) -> Str {
  :whole      => "S0240a"
  :mixed_case => " s0235B "
  :unlisted   => "S0300a"
  :short      => "S235b"
  :part       => "S0235"
  :two        => "S0235b, S0240a"
  :words      => "the deep one"
  :spaces     => "  "
  :nothing    => ""
}

table Key     | name_in_tab: Str {
  enter       | "enter"
  shift_enter | "shift+enter"
  ctrl_enter  | "ctrl+enter"
  down        | "down"
  tab         | "tab"
}

type Try { entry: Entry, keys: List<Key> where it.size <= 2, presses_save: Bool }
type Tries = List<Try> where it.size <= 4
type PickerForm = topic | reply | retag

// Every form is about S0173a already, so none asks before it saves.
fn open_picker(forum: UnreleasedForum, kind: PickerForm) -> BrowserTab {
  if kind is :reply { return replying(forum.ann, forum.arrivals) }
  tab = forum.ann.open_tab(if kind is :topic { "/new" } else { "/topics/{forum.arrivals}" })
  if kind is :retag {
    choose_for(tab, "ann", "Change tags")
  } else {
    tab.type("Title", "Like S0173a")
    tab.type("First post", "leaf")
  }

  tab
}

fn picked_in(tab: BrowserTab) -> List<Text> {
  tab.texts(css(".tag-picker .chip")).map(chip => "{chip.first_bytes(6)}")
}

test "whatever is typed stays until it's picked, and only the form's button saves, with every pick" (
  kind: PickerForm,
  tries: Tries,
) with scenarios, test_tabs {
  set_time_limit(3m)
  play(() => {
    tab = open_picker(unreleased_forum(), kind)
    for Try { entry, keys, presses_save } in tries {
      (typed, before) = (typed_for(entry), picked_in(tab))
      tab.type("Also about", typed)
      for key in keys { tab.press_in("Also about", key.name_in_tab) }
      tab.click(css(".tag-picker > span"))

      (left, picked) = (tab.value("Also about"), picked_in(tab))
      was_picked_already = before.any(code => code.equals_no_case_ascii(typed.trim()))
      expect left == typed or picked.size > before.size or was_picked_already
      if not presses_save { continue }

      tab.click(css("form button.primary"))
      if not left.is_blank() {
        expect says_to_pick(tab) and tab.value("Also about") == left and picked_in(tab) == picked
        continue
      }

      tags = tab.texts(css(".thread > li:last-child .chips .quake-code"))
      expect not tab.is_visible("Also about") and picked.all(code => tags.has(code))
      return
    }
  })
}

test "text that a reply's draft can't keep is quoted" with scenarios, test_tabs {
  play(() => {
    forum = unreleased_forum()
    tab = replying(forum.ann, forum.arrivals)
    tab.type("Also about", "S0235b")
    wait(5s)
    if each(false, true) {
      tab.reload()
    } else {
      tab.click("A visitor today")
      tab.click("The team")
    }

    tab.click("Reply to ann")
    expect tab.value("Your reply") == "leaf" and tab.screen().contains("You had typed: “S0235b”")
  })
}

// ## What Enter picks

fn offered_for(tab: BrowserTab, typed: Str) -> List<Text> {
  tab.type("Also about", typed)
  tab.texts(css("[role=option]"))
}

test "a whole code is offered first and picked by Enter, however many summaries name it"
    with scenarios, test_tabs {
  play(() => {
    forum = unreleased_forum()
    for sol in 400..400 + each(0, 30) {
      add_quake(forum.admin, "S0{sol}a", "Aftershock of S0235b and S0300a")
    }

    tab = replying(forum.ann, forum.arrivals)
    found = offered_for(tab, "aftershock")
    expect not found.is_empty() and found.all(label => label.contains(" Aftershock of S0235b"))

    (typed, label, saved) = each(
      ("S0235b", "S0235b Near Cerberus", "leaf S0235b 2027-07-01"),
      (" s0235B ", "S0235b Near Cerberus", "leaf S0235b 2027-07-01"),
      ("S0300a", "S0300a (not in the catalog yet)", "leaf S0300a undated"),
    )

    expect offered_for(tab, typed).first() == label
    tab.press("enter")
    tab.click("Your reply")
    tab.click("Post to the team")
    expect saved_in(forum.ann, forum.arrivals).last() == saved
  })
}

test "only the newest thirty quakes that match are offered" with scenarios, test_tabs {
  play(() => {
    admin = unreleased_catalog()
    for sol in 400..=430 { add_quake(admin, "S0{sol}a", "Aftershock") }
    expect offered_for(admin.open_tab("/new"), "aftershock")
      == List.filled_by(30, i => "S0{430 - i}a Aftershock")
  })
}

table Sol | digits: Str {
  first   | "0311"
  second  | "0312"
  third   | "0320"
}

type Spelling = whole | mixed_case | short | no_letter | twins
data Written { sol: Sol, spelling: Spelling }

fn Written.text(self) -> Text {
  digits = @sol.digits
  match @spelling {
    :whole => "S{digits}a"
    :mixed_case => " s{digits}A "
    :short => "S{digits[1..]}a"
    :no_letter => "S{digits}"
    :twins => "S{digits}a/b"
  }
}

type FewWritten = List<Written> where it.size <= 5

// A catalog has each sol's quake unless its summary is none.
data Summaries { first: FewWritten?, second: FewWritten?, third: FewWritten? }

test "Enter picks a whole code, and never a quake whose summary only names what was typed" (
  summaries: Summaries,
  entries: FewWritten,
) with scenarios, test_tabs {
  set_time_limit(3m)
  play(() => {
    admin = signed_in("admin")
    add_quake(admin, "S0999z", "S0311a/b S311a S0312a/b S312a S0320a/b S320a")
    for at, summary in [summaries.first, summaries.second, summaries.third] {
      named = (summary else continue).map(it => it.text()).join(" ")
      add_quake(admin, "S{Sol.all[at].digits}a", Summary("Like {named}"))
    }

    tab = admin.open_tab("/new")
    for entry in entries {
      (before, code) = (picked_in(tab), "S{entry.sol.digits}a")
      first = offered_for(tab, entry.text()).first() else ""
      tab.press("enter")
      with_code = if before.has(code) { copy before } else { before + [copy code] }
      if entry.spelling is :whole | :mixed_case {
        expect first.starts_with(code) and picked_in(tab) == with_code
        expect tab.value("Also about") == ""
      } else if tab.value("Also about") == "" {
        expect picked_in(tab) == with_code
      } else {
        expect picked_in(tab) == before and tab.value("Also about") == entry.text()
      }
    }
  })
}

test "Enter still picks by a summary's words, a code's start, or the arrows"
    with scenarios, test_tabs {
  play(() => {
    forum = unreleased_forum()
    tab = replying(forum.ann, forum.wind)
    (typed, downs, code) =
      each(("aftershock", 0, "S0240a"), ("S017", 0, "S0173a"), ("S0235b", 1, "S0240a"))
    tab.type("Also about", typed)
    for _ in 0..downs { tab.press("down") }
    tab.press("enter")
    expect picked_in(tab) == [code]
  })
}
