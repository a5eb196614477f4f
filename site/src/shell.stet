// The frame around the screens of someone who is signed in.
import avatar { Avatar }
import icons { Icon }
import router
import widgets/dialog
import widgets/menus
import widgets/toasts
import widgets/tooltips
import ../../src/account
import ./layout { Layout }

pub view Shell(children: view()) in Layout {
  live me = await Server.account.me()

  // Shows what other people have done meanwhile.
  task live { await Server.follow_changes() }

  <div class="shell">
    <header>
      <a class="brand" href="/"><Icon name={icons.mountain}/>"Station Downtime"</a>
      <nav>
        <a href="/" aria-current={current("")}><Icon name={icons.map}/>"Map"</a>
        <a href="/calendar" aria-current={current("calendar")}>
          <Icon name={icons.calendar_days}/>"Calendar"
        </a>
        <a href="/bookings" aria-current={current("bookings")}>
          <Icon name={icons.wrench}/>"Bookings"
        </a>
        <a href="/failures" aria-current={current("failures")}>
          <Icon name={icons.triangle_alert}/>"Failures"
        </a>
        <a href="/network" aria-current={current("network")}>
          <Icon name={icons.radio_tower}/>"Network"
        </a>
        <a href="/log" aria-current={current("log")}><Icon name={icons.scroll_text}/>"Log"</a>
      </nav>
      <menus.Menu class="ghost account" aria-label="Account menu">
        view label() {
          <Avatar name={@me.name}/> <span class="wide-only">{@me.name}</span>
        }
        <menus.MenuLink href="/account">"Your account"</menus.MenuLink>
        if @me.is_scientist { <menus.MenuLink href="/people">"People"</menus.MenuLink> }
        <menus.MenuItem on.click={Server.sign_out("/")}>"Sign out"</menus.MenuItem>
      </menus.Menu>
    </header>
    children()
  </div>
  <dialog.ConfirmDialog/>
  <toasts.ToastList/>
  <tooltips.Tooltips/>
}

// Marks the link to the part of the app that's open.
fn current(section: Str) -> Literal? {
  if (router.segments().first() else "") == section { "page" } else { none }
}
