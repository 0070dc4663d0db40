// What the screens share.
import avatar { Avatar }
import drafts
import icons { Icon }
import router
import widgets/dialog
import widgets/toasts
import ../../src/account { Me }
import ./sign_in { SignInAgain }

// Goes around every screen.
view Layout(children: view()) {
  <title>"Open When the Data Is"</title>
  if Server.session_ended { <SignInAgain/> }

  // An invisible screen keeps its typing and its scroll position.
  <div class.signed-out={Server.session_ended}>children()</div>
  <dialog.ConfirmDialog/>
  <toasts.ToastList/>

  // The last title wins, and the screen's may be private.
  if Server.session_ended { <title>"Sign in again"</title> }
}

pub view Shell(children: view()) in Layout {
  live me = await Server.account.me()

  task follow_team {
    run while @me.is_team

    await Server.follow_changes()
  }

  // Visitors may be many, and what they see changes slowly, so they don't each hold a connection.
  task check_for_news {
    run while not @me.is_team

    loop {
      await sleep(1m)
      Server.refresh()
    }
  }

  <div class="shell">
    <TopBar me={@me}/>
    <main class="flow">
      <div class="card reading unsaved"><drafts.UnsavedDrafts/></div>
      children()
    </main>
  </div>
}

// For a screen that's just one small form.
pub view NarrowShell(children: view()) in Shell { <div class="stack small-screen">children()</div> }

view TopBar(me: Me) {
  live section = router.segments().first() else ""

  <header>
    <a class="brand" href="/"><Icon name={icons.activity}/>"Open When the Data Is"</a>
    <nav>
      <a href="/" aria-current={if @section is "" | "topics" | "new" { "page" }}>
        <Icon name={icons.messages_square}/>
        "Discussions"
      </a>
      <a href="/quakes" aria-current={if @section == "quakes" { "page" }}>
        <Icon name={icons.radar}/>
        "Quakes"
      </a>
      if me.is_manager {
        <a href="/releases" aria-current={if @section == "releases" { "page" }}>
          <Icon name={icons.hourglass}/>
          "Releases"
        </a>
        <a href="/people" aria-current={if @section == "people" { "page" }}>
          <Icon name={icons.users}/>
          "People"
        </a>
      }
    </nav>
    <div class="row">
      if me.is_team {
        <a class="me" href="/account" aria-label="Your account">
          <Avatar name={me.name}/>
          <span class="wide-only">{me.name}</span>
        </a>
        <button class="ghost small" on.click={Server.sign_out("/")}>"Sign out"</button>
      } else {
        <a class="button small" href="/sign-in">"Team sign-in"</a>
      }
    </div>
  </header>
}

// An input and its label. If what's typed is refused, Stet puts the reason after the label, inside
// the div.
pub view Field(label: Str, ...input) {<div><label>{label} <input .../></label></div>}
