// What's around every screen.
import icons { Icon }
import router
import widgets/dialog
import widgets/toasts
import ./keeping { Notices }

pub view Frame(children: view()) {
  <div class="shell">
    <header>
      <a class="brand" href="/"><img src="/icon.svg" alt=""/>"Bridge Clearance Notebook"</a>
      <nav>
        <Tab to="/" section=""><Icon name={icons.clipboard_list}/>"Crib sheet"</Tab>
        <Tab to="/trips" section="trips"><Icon name={icons.notebook_pen}/>"Trips"</Tab>
        <Tab to="/obstacles" section="obstacles"><Icon name={icons.utility_pole}/>"Obstacles"</Tab>
        <Tab to="/routes" section="routes"><Icon name={icons.route}/>"Routes"</Tab>
        <Tab to="/settings" section="settings"><Icon name={icons.settings}/>"Settings"</Tab>
      </nav>
    </header>
    <Notices/>
    <main class="flow">children()</main>
    <dialog.ConfirmDialog/>
    <toasts.ToastList/>
  </div>
}

view Tab(to: Href, section: Str, children: view()) {
  <a href={to} aria-current={if (router.segments().first() else "") == section { "page" }}>
    children()
  </a>
}
