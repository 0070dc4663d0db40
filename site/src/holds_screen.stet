// The data manager's screen: what each unreleased quake is holding back, and when it will all open.
import locale
import time
import extra/data_table
import ../../share/codes { Code }
import ../../src/account
import ../../src/holds { Hold, Overview }
import ./layout { Shell }
import ./marks { post_count }
import ./quake_forms { NewQuakeDialog }
import ./release_dialog { ReleaseDialog }

view HoldsScreen() at "/releases" in Shell {
  live me = await Server.account.me()
  live overview = await Server.holds.overview()

  <title>"Releases"</title>
  <hgroup>
    <h1>"Releases"</h1>
    <p>"How much discussion is waiting for data. Today is {locale.date(@me.today)}, in UTC."</p>
  </hgroup>
  <Totals overview={@overview}/>
  <section class="stack">
    <hgroup>
      <h2>"What each quake holds back"</h2>
      <p>
        "A post is counted under every quake that it waits for, whether it's "
        <span class="swatch bar-solid"></span>
        "tagged with it or "
        <span class="swatch bar-hatched"></span>
        "below a post that is."
      </p>
    </hgroup>
    <HoldsTable holds={@overview.holds} today={@me.today}/>
  </section>
  if @overview.held > 0 {
    <section class="stack">
      <h2>"When it all opens"</h2>
      <Timeline overview={@overview}/>
    </section>
  }
}

view Totals(overview: Overview) {
  live undated = overview.waves.first_where(wave => wave.opening is :undated)?.posts else 0

  <dl class="stats">
    <div><dt>"Public posts"</dt><dd>{overview.public.with_commas()}</dd></div>
    <div><dt>"Held back"</dt><dd>{overview.held.with_commas()}</dd></div>
    <div><dt>"Of those, with no date"</dt><dd>{@undated.with_commas()}</dd></div>
    <div><dt>"Unreleased quakes"</dt><dd>{overview.holds.size.with_commas()}</dd></div>
  </dl>
}

view HoldsTable(holds: List<Hold>, today: time.Date) {
  live columns = [
    data_table.column("code", "Quake", cell_class: "wrap", also_shows: ["summary"]),
    data_table.column("release", "Release"),
    data_table.column("posts", "Posts held back"),
    data_table.column("figures", "Figures held back"),
    data_table.column("topics", "Topics"),
    data_table.column("alone", "Would open if released today"),
    data_table.actions_column("Change", width: 160),
  ]
  live table = data_table.table(holds, hold => copy hold.code, @columns, default_sort: "-posts")
  live most = holds.map(hold => hold.posts).max() else 0
  var changing: Hold? = none

  <data_table.Table table={@table} label="Unreleased quakes" empty="Every quake is released.">
    view cell(hold, field) {
      match field {
        "code" => <QuakeName code={hold.code} summary={hold.summary else "Not in the catalog yet"}/>
        "release" => "{marks.date_text(hold.release)}"
        "posts" => <HeldBar hold={hold} most={@most}/>
        "actions" => {
          verb = if hold.summary is none { "Add to catalog" } else { "Set date" }
          <button class="small" aria-label="{verb}: {hold.code}" on.click={@changing = hold}>
            {verb}
          </button>
        }
        else => "{@table.cell_text(hold, field)}"
      }
    }
  </data_table.Table>
  if holds.size > 10 { <data_table.Footer table={@table}/> }
  if @changing is some(hold) {
    if hold.summary is none {
      <NewQuakeDialog suggested={hold.code} on.close={@changing = none}/>
    } else {
      <ReleaseDialog
        chosen={[copy hold.code]}
        today={today}
        current={hold.release}
        on.close={@changing = none}
      />
    }
  }
}

view QuakeName(code: Code, summary: Str) {
  <div>
    <a class="quake-code" href="/quakes/{code}">{code}</a>
    <br/>
    <small class="muted">{summary}</small>
  </div>
}

view HeldBar(hold: Hold, most: Int) {
  live below = hold.posts - hold.tagged

  <div class="bar" title="{hold.tagged} tagged with it, and {@below} below those">
    <span class="bar-figure">{hold.posts}</span>
    <span class="bar-track">
      <span class="bar-solid" style.width="{percent(hold.tagged, most)}%"></span>
      <span class="bar-hatched" style.width="{percent(@below, most)}%"></span>
    </span>
  </div>
}

// Each row's bar is the share of the whole forum that's public by then.
view Timeline(overview: Overview) {
  live total = overview.public + overview.held

  <ol class="timeline">
    for i, wave in overview.waves key i {
      already = overview.public + overview.waves[..i].sum(earlier => earlier.posts)
      <li>
        if wave.opening is :on(day) {
          <strong>{locale.date(day)}</strong>
          <Share already={already} more={wave.posts} total={@total} more_class="bar-new"/>
          <span>"{wave.posts} more, making {already + wave.posts} of {@total} public"</span>
        } else {
          <strong>"No date yet"</strong>
          <Share already={already} more={wave.posts} total={@total} more_class="bar-solid"/>
          <span>"{post_count(wave.posts)} still held back"</span>
        }
      </li>
    }
  </ol>
}

view Share(already: Int, more: Int, total: Int, more_class: HtmlName) {
  <span class="bar-track">
    <span class="bar-open" style.width="{percent(already, total)}%"></span>
    <span class={more_class} style.width="{percent(more, total)}%"></span>
  </span>
}

fn percent(part: Int, whole: Int) -> F64 {
  if whole == 0 { 0.0 } else { (1000.0 * F64(part) / F64(whole)).round() / 10.0 }
}
