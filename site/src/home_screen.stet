// The front page: every topic that this person may read, and the releases that are nearest to
// today.
import icons { Icon }
import locale
import time
import ../../share/codes { Code }
import ../../src/account { Me }
import ../../src/quakes { ListedQuake }
import ../../src/topics { Search, SearchWords, Shelf }
import ./layout { Shell }
import ./topic_list { TopicList }
import ./welcome { Welcome }

view HomeScreen(
  edit search: SearchWords = "",
  edit shelf: Shelf = :everything,
  edit page: Int = 1,
) at "/" in Shell {
  live me = await Server.account.me()
  live found = await Server.topics.list(Search { words: @search, shelf: @shelf, page: @page })
  live catalog = await Server.quakes.list()
  live is_narrowed = not @search.is_blank() or @shelf != :everything

  if @me.is_team { <TeamHeader/> } else { <Welcome/> }
  <div class="with-aside">
    <div class="stack">
      <h2 class="sr-only">"Topics"</h2>
      <div class="row">
        <input
          class="search"
          type="search"
          aria-label="Search"
          placeholder="Search for words, quakes or people"
          maxlength="200"
          value={edit @search}
          on.input={@page = 1}
        />
        if @me.is_team {
          <Shelves chosen={@shelf} on.choose={(@shelf, @page) = (value, 1)}/>
        }
      </div>
      <TopicList
        found={@found}
        me={@me}
        empty={why_empty(@is_narrowed, @me.is_team)}
        on.page={@page = value}
      />
    </div>
    <NearReleases catalog={@catalog} me={@me}/>
  </div>
}

table why_empty(is_narrowed: Bool, is_team: Bool) -> Str {
  true  | _     => "No topic matches."
  false | true  => "Nobody has started a topic yet."
  false | false => "Nothing is public yet. Discussions appear here as their data is released."
}

view TeamHeader() {
  <header>
    <hgroup>
      <h1>"Discussions"</h1>
      <p>"Each post opens to visitors when the data that it discusses does."</p>
    </hgroup>
    <a class="button primary" href="/new"><Icon name={icons.plus}/>"Start a topic"</a>
  </header>
}

table shelf_label(shelf: Shelf) -> Str {
  :everything => "All"
  :public     => "Public"
  :held       => "Held back"
  :mine       => "Mine"
}

view Shelves(chosen: Shelf, on.choose: Shelf) {
  <div class="segmented" role="group" aria-label="Show">
    for shelf in Shelf.all {
      <button aria-pressed={shelf == chosen} on.click={on.choose(shelf)}>
        {shelf_label(shelf)}
      </button>
    }
  </div>
}

// The team looks ahead to the next releases, and a visitor back at the last ones.
view NearReleases(catalog: List<ListedQuake>, me: Me) {
  live days = nearest_days(catalog, me)

  <aside class="card">
    <h2>
      if me.is_team { "Coming releases" } else { "Latest releases" }
    </h2>
    if @days.is_empty() { <p class="muted">"There are none yet."</p> }
    for day, released in @days {
      <div class="release-day">
        <div>
          <strong>{locale.date(day)}</strong>
          <small class="muted">" · {locale.relative_date(day, me.today)}"</small>
        </div>
        <div class="chips">
          for code in released {
            <a class="badge quake-code" href="/quakes/{code}">{code}</a>
          }
        </div>
      </div>
    }
  </aside>
}

const max_days = 4

fn nearest_days(catalog: [ListedQuake], me: Me) -> Map<time.Date, List<Code>> {
  dated = catalog.filter_map(quake => some((try quake.release, copy quake.code)))
  var days = Map<time.Date, List<Code>>()
  for (day, code) in dated.sorted_by(it => time.days_between(me.today, it.0).abs()) {
    if me.is_team and day <= me.today { continue }
    if days.has(day) or days.size < max_days { days.get_or_insert(day, []).push(code) }
  }

  days
}
