// Filling in a post's forms in a tab, and reading what they say.
import test_tabs { BrowserTab, css }
import server/scenarios { TestClient }
import ./plot_files { Plot }

// Begins a reply to Ann's post, whose text is "leaf".
pub fn replying(author: TestClient, topic: Str) -> BrowserTab {
  tab = author.open_tab("/topics/{topic}")
  tab.click("Reply to ann")
  tab.type("Your reply", "leaf")
  tab
}

// `action` is an item of the post's menu.
pub fn choose_for(tab: BrowserTab, author: Str, action: Str) {
  tab.click("More for {author}'s post")
  tab.click(action)
}

// Every file claims to be a PNG.
pub fn attach(tab: BrowserTab, plots: [Plot]) {
  for plot in plots {
    tab.add_file(plot.name, "image/png", plot.bytes)
    tab.type(css("input[type=file]"), plot.name)
    tab.type("Caption for {plot.name}", plot.caption)
  }
}

pub fn forecast_in(tab: BrowserTab) -> List<Text> { tab.texts(css(".forecast p")) }

pub fn waits_for_june(tab: BrowserTab) -> Bool {
  told = forecast_in(tab)
  told[0].starts_with("Opens to visitors on Jun 1, 2999,") and told[1] == "It waits for S0235b."
}

pub fn refusal_in(tab: BrowserTab) -> Text { tab.texts(css("form .form-error")).join(" ") }
