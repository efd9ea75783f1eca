// The panel about the lane that's being read.
import icons { Icon }
import extra/data_table
import ./play
import ./reading { Entry, LaneReport, WorkplaceRow }

pub view LaneCard(report: LaneReport) {
  <Card
    title={report.title}
    subtitle="{report.crossings.with_noun("crossing", "crossings")} on {report.period}"
    closer="Stop reading"
  >
    if report.crossings == 0 {
      <p>"Nobody crossed."</p>
    } else {
      <Sources report={report}/>
      <Crossings rows={report.rows}/>
    }
  </Card>
}

// It takes the focus as it opens, so that Tab goes on to what's in it.
view Card(title: Str, subtitle: Str, closer: Str, children: view()) {
  <section class="panel reading" aria-label={title} on.keydown={leave_arrows_to_the_map(event)}>
    <hgroup>
      <h2 tabindex="-1" autofocus>{title}</h2>
      <p>{subtitle}</p>
    </hgroup>
    <button class="ghost icon small" aria-label={closer} on.click={play.send(:look_away)}>
      <Icon name={icons.x}/>
    </button>
    <div class="pages" tabindex="0">children()</div>
  </section>
}

// Page Up and Page Down scroll the card.
fn leave_arrows_to_the_map(event: KeyEvent) {
  if event.key.starts_with("Arrow") { event.prevent_default() }
}

view Sources(report: LaneReport) {
  if report.rose == 0 {
    <p>"No crossing was rose."</p>
    return
  }

  <h3>"Where its {report.rose.with_commas()} rose came from"</h3>
  <ul class="sources">
    for entry in report.leaders { <SourceRow entry={entry}/> }
    if report.other_rose > 0 {
      <li>
        <div class="entry">
          <span>"The rest"</span><b>"{report.other_rose.with_commas()} rose"</b>
        </div>
      </li>
    }
  </ul>
}

view SourceRow(entry: Entry) {
  <li>
    <div class="entry">
      <span>{entry.title}</span>
      <b>"{entry.rose.with_commas()} rose"</b>" "
      <small>{entry.detail}</small>
    </div>
    if entry.to_meet is some(who) {
      <button class="small" aria-label="Meet {entry.title}" on.click={play.send(:meet(who))}>
        "Meet"
      </button>
    }
  </li>
}

const columns: List<data_table.Column> = [
  data_table.column("workplace", "Workplace", sortable: false),
  data_table.column("gold", "Gold", sortable: false),
  data_table.column("rose", "Rose", sortable: false),
  data_table.column("neither", "Neither", sortable: false),
]

view Crossings(rows: List<WorkplaceRow>) {
  live table = data_table.table(rows, row => row.workplace, columns)

  <data_table.Table class="crossings" table={@table} label="Crossings by workplace" cards={false}/>
}
