// The frame around every screen.
import icons { Icon }
import router
import widgets/dialog
import widgets/shortcuts
import widgets/toasts
import widgets/tooltips
import ./commands { ShotFinder, Tools }
import ./film_menu { FilmDialogs }
import ./shot/panel { ShotPanel }
import ./state/opened
import ./state/storage_warnings
import ./state/store

pub view Layout(children: view()) {
  var listener = shortcuts.Listener()

  fn current(screen: Str) -> Literal? {
    if (router.segments().first() else "") == screen { "page" } else { none }
  }

  <div
    class="shell"
    class.warned={storage_warnings.count > 0}
    class.warned-twice={storage_warnings.count > 1}
    on.keydown={if @listener.press(event, commands.all) is some(command) { commands.run(command) }}
  >
    <header class="dark">
      <a class="brand" href="/"><Icon name={icons.clapperboard}/>"Shot Register"</a>
      <nav>
        <a href="/" aria-current={current("")}><Icon name={icons.layout_list}/>"Shots"</a>
        <a href="/edit" aria-current={current("edit")}><Icon name={icons.scissors}/>"New edit"</a>
        <a href="/deliveries" aria-current={current("deliveries")}>
          <Icon name={icons.inbox}/>"Deliveries"
        </a>
        <a href="/work" aria-current={current("work")}><Icon name={icons.list_checks}/>"Work"</a>
        <a href="/cuts" aria-current={current("cuts")}><Icon name={icons.film}/>"Cuts"</a>
        <a href="/artists" aria-current={current("artists")}><Icon name={icons.users}/>"Artists"</a>
      </nav>
      if store.access != :opening { <Tools/> }
    </header>
    <main class="flow">
      if store.access == :opening {
        <p class="empty" role="status">"Opening the register…"</p>
      } else {
        children()
      }
    </main>
    if opened.code is some(code) and store.film.shots.get(code) is some(shot) {
      <ShotPanel key={code} shot={shot}/>
    }
    <ShotFinder/>
    <FilmDialogs/>
    <dialog.ConfirmDialog/>
    <toasts.ToastList/>
    <tooltips.Tooltips/>
  </div>
}
