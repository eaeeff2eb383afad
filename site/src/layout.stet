// The frame around the screens.
import avatar { Avatar }
import icons { Icon }
import router
import widgets/dialog
import widgets/menus
import widgets/toasts
import widgets/tooltips
import ../../src/account
import ./family_layout { FamilyLinks }
import ./getting_started { SampleBanner }
import ./sign_in { SignInAgain }

// Goes around every screen.
pub view Layout(children: view()) {
  <title>"Piano Lesson Makeups"</title>
  if Server.session_ended { <SignInAgain/> }

  // An invisible screen keeps its typing and its scroll position.
  <div class.signed-out={Server.session_ended}>children()</div>
  <dialog.ConfirmDialog/>
  <toasts.ToastList/>
  <tooltips.Tooltips/>

  // The last title wins, and the screen's may be private.
  if Server.session_ended { <title>"Sign in again"</title> }
}

// Goes around the screens that need no account.
pub view Lobby(children: view()) in Layout { <Doorway>children()</Doorway> }

pub view Doorway(children: view()) {
  <main class="lobby">
    <div class="keyboard" aria-hidden="true"></div>
    children()
  </main>
}

// Goes around the screens that need one.
pub view Shell(children: view()) in Layout {
  live me = await Server.account.me()
  live path = router.segments()

  task live { await Server.follow_changes() }

  <div class="shell">
    <header>
      <a class="brand" href="/"><Icon name={icons.piano}/>"Piano Makeups"</a>
      <nav aria-label="Main">
        if @me.family_id is some(id) {
          <FamilyLinks id={id}/>
        } else {
          <a href="/week" aria-current={if @path.first() == "week" { "page" }}>
            <Icon name={icons.calendar_days}/>"Week"
          </a>
          <a href="/families" aria-current={if @path.first() == "families" { "page" }}>
            <Icon name={icons.users}/>"Families"
          </a>
          <a href="/waiting" aria-current={if @path.first() == "waiting" { "page" }}>
            <Icon name={icons.list_ordered}/>"Waiting"
          </a>
          <a href="/term" aria-current={if @path.first() == "term" { "page" }}>
            <Icon name={icons.calendar_cog}/>"Term"
          </a>
        }
      </nav>
      <div class="row">
        <menus.Menu class="ghost" aria-label="Account menu">
          view label() {
            <Avatar name={@me.name}/>
            <span class="wide-only">{@me.name}</span>
          }
          <menus.MenuLink href="/account">"Your account"</menus.MenuLink>
          <menus.MenuItem on.click={Server.sign_out("/")}>"Sign out"</menus.MenuItem>
        </menus.Menu>
      </div>
    </header>
    <main class="flow">
      if @me.is_teacher { <SampleBanner/> }
      children()
    </main>
  </div>
}
