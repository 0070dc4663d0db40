// One quake, with the topics that discuss it and their figures.
import icons { Icon }
import locale
import time
import widgets/dialog
import widgets/relative_time { RelativeTime }
import ../../share/codes { Code }
import ../../share/opening
import ../../src/account
import ../../src/quakes { Details, QuakePage, ShownChange }
import ../../src/topics { Search }
import ./figure_views { QuakeGallery }
import ./layout { Shell }
import ./marks
import ./quake_forms { EditQuakeDialog, NewQuakeDialog }
import ./release_dialog { ReleaseDialog }
import ./topic_list { TopicList }
import ../../src/gallery

view QuakeScreen(
  code: Code,
  edit page: Int = 1,
  edit figure_page: Int = 1,
) at "/quakes/{code}" in Shell {
  live me = await Server.account.me()
  live quake = await Server.quakes.get(code)
  live found = await Server.topics.list(Search { quake: code, page: @page })
  live figures = await Server.gallery.get(code, @figure_page)

  <title>{code}</title>
  <a class="back" href="/quakes"><Icon name={icons.arrow_left}/>"All quakes"</a>
  <header>
    <hgroup>
      <h1>{code}</h1>
      <p>
        if @quake.details is some(details) {
          "{details.summary}"
        } else {
          "This quake isn't in the catalog. Posts about it are held back until it has a release date."
        }
      </p>
    </hgroup>
    if @me.is_manager {
      <ManagerButtons code={code} quake={@quake} today={@me.today}/>
    }
  </header>
  if @quake.details is some(details) {
    <Facts details={details} release={@quake.release} today={@me.today}/>
  }
  <div class="with-aside">
    <div class="stack">
      <h2>"Discussion"</h2>
      <TopicList
        found={@found}
        me={@me}
        empty="There's no discussion to show."
        on.page={@page = value}
      />
    </div>
    if not @quake.history.is_empty() { <History changes={@quake.history}/> }
  </div>
  if @figures.total > 0 {
    <QuakeGallery found={@figures} me={@me} on.page={@figure_page = value}/>
  }
}

view Facts(details: Details, release: time.Date?, today: time.Date) {
  <dl class="stats">
    <div><dt>"Recorded"</dt><dd>{locale.date(details.recorded_on)}</dd></div>
    <div>
      <dt>"Magnitude"</dt>
      <dd>
        if details.magnitude is some(magnitude) { "{magnitude}" } else { "Unknown" }
      </dd>
    </div>
    <div>
      <dt>
        if opening.is_released(release, today) { "Released" } else { "Release" }
      </dt>
      <dd>{marks.date_text(release)}</dd>
    </div>
  </dl>
}

type Form = adding | editing | dating

view ManagerButtons(code: Code, quake: QuakePage, today: time.Date) {
  var open: Form? = none

  fn remove() {
    detail: Str = "Posts that are tagged with it will stay held back."
    if await dialog.confirm(
      "Remove {code}?",
      detail: detail,
      accept: "Remove it",
      is_destructive: true,
    ) {
      await Server.quakes.remove(code)
    }
  }

  <div class="row">
    if quake.details is none {
      <button class="primary" on.click={@open = :adding}>"Add to catalog"</button>
    } else {
      if quake.release is none {
        <button class="ghost" on.click={await remove()}>"Remove"</button>
      }
      <button on.click={@open = :editing}>"Edit"</button>
      <button class="primary" on.click={@open = :dating}>"Set date"</button>
    }
  </div>
  if @open == :adding {
    <NewQuakeDialog suggested={code} on.close={@open = none}/>
  }
  if @open == :editing and quake.details is some(details) {
    <EditQuakeDialog code={code} details={details} on.close={@open = none}/>
  }
  if @open == :dating {
    <ReleaseDialog
      chosen={[copy code]}
      today={today}
      current={quake.release}
      on.close={@open = none}
    />
  }
}

view History(changes: List<ShownChange>) {
  <aside class="card">
    <h2>"Changes of date"</h2>
    <ol class="history">
      for i, change in changes key i {
        <li>
          <span>{describe(change)}</span>
          <small class="muted">
            "{change.manager}, " <RelativeTime at={change.made_at} is_past={true}/>
          </small>
        </li>
      }
    </ol>
  </aside>
}

fn describe(change: ShownChange) -> Text {
  (from, to) = (marks.date_text(change.from), marks.date_text(change.to))
  if change.from is none { return "Set to {to}" }
  if change.to is none { "{from} taken away" } else { "Moved from {from} to {to}" }
}
