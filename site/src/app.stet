// The page: the town fills the window, and the panels float over the sea.
import widgets/shortcuts
import widgets/tooltips
import ./page/ledger { Ledger, Nameplates }
import ./page/map_view { MapView }
import ./page/play
import ./page/toolbar { Toolbar }

const first_hint = "Click a lane to close it. Drag a sign or a workplace. Scroll to come closer."

var listener = shortcuts.Listener()

fn press_key(event: KeyEvent) {
  if @listener.press(event, toolbar.commands) is some(action) { toolbar.run(action) }
}

view Page() {
  <main class="dark" on.keydown={press_key(event)}>
    <MapView/>
    if play.has_gpu == false {
      <p class="panel no-gpu" role="alert">"This page needs WebGPU."</p>
    } else if play.readout is some(now) {
      <Nameplates nameplates={now.nameplates}/>
      <aside><Ledger now={now}/></aside>
      <footer>
        <p class="hint">{now.hint else first_hint}</p>
        <Toolbar/>
      </footer>
    }
    <tooltips.Tooltips/>
  </main>
}
