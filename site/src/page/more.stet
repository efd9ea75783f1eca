// The sheet that has whatever a narrow or low window leaves out of the panels. It's modal, so a
// press outside it closes it and doesn't reach the map.
import icons { Icon }
import widgets/dialog
import ./history { History }
import ./ledger { Wayfinding }
import ./readout { Readout }

pub view MoreSheet(now: Readout, on.close) {
  <dialog.Sheet side={:bottom} class="more" aria-label="More" on.close={on.close()}>
    <header>
      <h2>"Morning {now.morning}"</h2>
      <button class="ghost icon" aria-label="Back to the town" on.click={on.close()}>
        <Icon name={icons.x}/>
      </button>
    </header>
    <section aria-label="Wayfinding"><Wayfinding counts={now.steering}/></section>
    <History mornings={now.history} changed={now.changed_mornings}/>
  </dialog.Sheet>
}
