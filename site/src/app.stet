// The page: the town fills the window, and the panels float over the sea.
import widgets/shortcuts
import widgets/tooltips
import ./page/history { History }
import ./page/ledger { Ledger, Nameplates }
import ./page/map_view { CrossView, MapView }
import ./page/more { MoreSheet }
import ./page/play
import ./page/portrait_card { PortraitCard }
import ./page/reading_cards { ChangeList, LaneCard }
import ./page/room
import ./page/toolbar { Toolbar }

var listener = shortcuts.Listener()

fn press_key(event: KeyEvent) {
  if @listener.press(event, toolbar.commands) is some(action) {
    if not (event.repeat and action.ignores_repeats()) { toolbar.run(action) }
  }

  map_view.press_key(event)
}

view Page() {
  var shows_more = false

  <main class="dark" on.keydown={press_key(event)} on.pointermove={play.send(:hide_cross)}>
    <MapView/>
    if play.has_gpu == false {
      <p class="panel no-gpu" role="alert">"This page needs WebGPU."</p>
    } else if play.readout is some(now) {
      <Nameplates nameplates={now.nameplates}/>
      <aside style.--tallest-card="{room.tallest_card}vh">
        <Ledger now={now} on.more={@shows_more = true}/>
        if now.portrait is some(person) {
          <PortraitCard person={person}/>
        } else if now.lane is some(report) {
          <LaneCard key={report.lane} report={report} trace={now.trace}/>
        } else if now.changes is some(report) {
          <ChangeList report={report} trace={now.trace}/>
        } else {
          <History mornings={now.history} changed={now.changed_mornings}/>
        }
      </aside>
      <footer>
        <p class="hint">{now.hint}</p>
        <Toolbar tool={now.tool} shows_changes={now.changes is not none} is_night={now.is_night}/>
      </footer>
      if @shows_more { <MoreSheet now={now} on.close={@shows_more = false}/> }
      if now.cross is some(at) { <CrossView at={at}/> }
    }
    <tooltips.Tooltips/>
  </main>
}
