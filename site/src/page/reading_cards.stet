// The panels that list sources: a lane's card, and the viewer's changes.
import icons { Icon }
import extra/data_table
import ./play
import ./reading { ChangeReport, Entry, LaneReport, Trace, WorkplaceRow }

pub view LaneCard(report: LaneReport, trace: Trace?) {
  <Card
    title={report.title}
    subtitle="{report.crossings.with_noun("crossing", "crossings")} on {report.period}"
    closer="Stop reading"
    trace={trace}
    can_trace={report.rose > 0}
  >
    if report.crossings == 0 {
      <p>"Nobody crossed."</p>
    } else {
      <Sources report={report} trace={trace}/>
      <Crossings rows={report.rows}/>
    }
  </Card>
}

pub view ChangeList(report: ChangeReport, trace: Trace?) {
  <Card
    title="Changes"
    subtitle="With their rose on {report.period}"
    closer="Hide the changes"
    trace={trace}
    can_trace={not report.entries.is_empty()}
  >
    if report.entries.is_empty() {
      <p>"None yet. Close a lane, turn a sign or move a workplace, and see what comes of it."</p>
    }
    <ul class="sources">
      for entry in report.entries {
        if entry.can_be_traced() {
          <SourceRow entry={entry} trace={trace}/>
        } else {
          <li><div class="entry"><span>{entry.title}</span><small>{entry.detail}</small></div></li>
        }
      }
    </ul>
  </Card>
}

// It takes the focus as it opens, so that Tab goes on to what's in it.
view Card(
  title: Str,
  subtitle: Str,
  closer: Str,
  trace: Trace?,
  can_trace: Bool,
  children: view(),
) {
  <section class="panel reading" aria-label={title} on.keydown={leave_arrows_to_the_map(event)}>
    <hgroup>
      <h2 tabindex="-1" autofocus>{title}</h2>
      <p>{subtitle}</p>
    </hgroup>
    <button class="ghost icon small" aria-label={closer} on.click={play.send(:look_away)}>
      <Icon name={icons.x}/>
    </button>
    <div class="pages" tabindex="0">children()</div>
    if can_trace or trace is not none { <TraceNote trace={trace}/> }
  </section>
}

// A source can be traced for longer than it's listed, so this names it, and can choose it again.
view TraceNote(trace: Trace?) {
  <div class="trace" tabindex="-1">
    <p role="status">
      if trace is some(shown) {
        <span>{shown.entry.title}</span>
        <b>"{shown.entry.rose.with_commas()} of the town's {shown.town_rose.with_commas()} rose"</b>
      } else {
        <small>"Choose a source to trace it on the map."</small>
      }
    </p>
    if trace is some(shown) {
      <button
        class="ghost icon small"
        aria-label="Stop tracing"
        on.click={play.send(:trace(shown.entry.source))}
      >
        <Icon name={icons.lightbulb_off}/>
      </button>
    }
  </div>
}

// Page Up and Page Down scroll the card.
fn leave_arrows_to_the_map(event: KeyEvent) {
  if event.key.starts_with("Arrow") { event.prevent_default() }
}

view Sources(report: LaneReport, trace: Trace?) {
  if report.rose == 0 {
    <p>"No crossing was rose."</p>
    return
  }

  <h3>"Where its {report.rose.with_commas()} rose came from"</h3>
  <ul class="sources">
    for entry in report.leaders { <SourceRow entry={entry} trace={trace}/> }
    if report.other_rose > 0 {
      <li>
        <div class="entry">
          <span>"The rest"</span><b>"{report.other_rose.with_commas()} rose"</b>
        </div>
      </li>
    }
  </ul>
}

view SourceRow(entry: Entry, trace: Trace?) {
  <li>
    <button
      class="plain entry"
      aria-pressed={trace?.entry.source == entry.source}
      on.click={play.send(:trace(entry.source))}
    >
      <span>{entry.title}</span>
      <b>"{entry.rose.with_commas()} rose"</b>" "<small>{entry.detail}</small>
    </button>
    if entry.to_meet is some(who) {
      <button class="small" aria-label="Meet {entry.title}" on.click={play.send(:meet(who))}>
        "Meet"
      </button>
    }
  </li>
}

const columns: List<data_table.Column> = [
  data_table.column("workplace", "Workplace", sortable: false),
  data_table.column("gold", "Gold", sortable: false),
  data_table.column("rose", "Rose", sortable: false),
  data_table.column("neither", "Neither", sortable: false),
]

view Crossings(rows: List<WorkplaceRow>) {
  live table = data_table.table(rows, row => row.workplace, columns)

  <data_table.Table class="crossings" table={@table} label="Crossings by workplace" cards={false}/>
}
