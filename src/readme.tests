// The example under "Trying it" in README.md, step by step.
import test_tabs { css, open_tab }
import server/scenarios
import ./account { sign_in_by_form }
import ./helpers/form_steps { forecast_in }
import ./main { play }

test "a newcomer holds a reply back and releases it, as README.md shows" with scenarios, test_tabs {
  play(() => {
    tab = open_tab("/")
    tab.click("Team sign-in")
    sign_in_by_form(tab, "admin", "a-password")

    tab.click("Quakes")
    tab.click("Add a quake")
    tab.type("Code", "S0235b")
    tab.type("Recorded on", "2019-07-26")
    tab.click("Add to the catalog")
    tab.click("S0235b")
    tab.click("Set date")
    tab.type("Release date", "2099-01-01")
    tab.click("Save date")

    tab.click("Discussions")
    tab.click("Start a topic")
    tab.type("Title", "Wind noise")
    tab.type("First post", "Gusts peak at noon.")
    expect forecast_in(tab)[0] == "Public at once"
    tab.click("Post publicly")
    tab.click("Make it public")

    tab.click("Reply to Admin")
    tab.type("Your reply", "A gust hid the start of S0235b.")
    expect forecast_in(tab)[0].starts_with("Opens to visitors on Jan 1, 2099")
    tab.click("Post to the team")
    expect tab.is_visible("2 posts, 1 held back")

    visitor = open_tab("/", browser: "private")
    visitor.click("Wind noise")
    expect visitor.is_visible("1 post") and not visitor.received_text().contains("S0235b")

    tab.click("Releases")
    expect tab.texts(css(".bar-figure")) == ["1"]
    tab.click("Set date: S0235b")
    tab.type("Release date", "2020-01-01")
    expect tab.is_visible("1 post will open to visitors at once.")
    tab.click("Release now")
    visitor.reload()
    expect visitor.texts(css(".post-text"))
      == ["Gusts peak at noon.", "A gust hid the start of S0235b."]
  })
}
