// The panel about earlier mornings, with the key to the pavement's colors.
import ../scene/palette
import ../world { Morning }
import ./ledger { Swatch }
import ./play
import ./readout { mornings_charted }

const column = 10.0
const height = 44.0
const mark_height = 7.0

pub view History(mornings: List<Morning>, changed: List<Int>) {
  <section class="panel history" aria-label="Earlier mornings">
    if mornings.last() is some(last) {
      <Chart mornings={mornings} changed={changed}/>
      <p class="summary">
        "Morning {last.number} ended with "
        <span class="regulars">{last.regulars.with_noun("regular", "regulars")}</span>
        " and "<span class="gone-home">"{last.gone_home.with_commas()} gone home"</span>
        if last.never_landed > 0 {
          ", {last.never_landed.with_commas()} of them without landing"
        }
        ". "
        <span class="detours">"Detours were {last.detour_percent}%"</span>" of the walking."
      </p>
    } else {
      <p class="summary">"Nobody knows the way yet, so everyone follows whoever walks briskly."</p>
    }
    <p class="key">
      <span><Swatch color={palette.gold}/>"Useful route"</span>
      <span><Swatch color={palette.rose}/>"Detour"</span>
      if not changed.is_empty() { <span class="changed">"▲ Change"</span> }
    </p>
    <label>
      <span>"New faces each morning: {play.turnover}%"</span>
      <input
        type="range"
        aria-label="New faces each morning"
        min="0"
        max="100"
        step="5"
        value={play.turnover}
        on.input={play.set_turnover(value)}
        on.keydown={keep_arrow_keys(event)}
      />
    </label>
  </section>
}

// On the slider they move its knob, and not the camera. But a cross that's showing has them first.
fn keep_arrow_keys(event: KeyEvent) {
  if event.key.starts_with("Arrow") and not play.has_cross { event.stop_propagation() }
}

// Each morning is a column. Regulars rise from the bottom, those who went home hang from the top,
// and a tick marks the share of detours. An arrowhead underneath marks a morning that had a change.
view Chart(mornings: List<Morning>, changed: List<Int>) {
  marked = changed.map(number => ". Changed on morning {number}").join("")

  <svg
    viewBox="0 0 {column * F64(mornings_charted)} {height + mark_height}"
    role="img"
    aria-label="Regulars, people gone home and detours, by morning{marked}"
  >
    for index in 0..mornings_charted {
      <rect class="everyone" x={F64(index) * column} y="0" width={column - 2.0} height={height}/>
    }
    for index, morning in mornings key morning.number {
      (x, width) = (F64(index) * column, column - 2.0)
      per_person = height / F64(max(morning.arrived + morning.gone_home, 1))
      regulars = F64(morning.regulars) * per_person

      // An early bell sends regulars home too. Bars that would then overlap stand side by side.
      bar = if morning.regulars > morning.arrived { width / 2.0 } else { width }
      <rect class="regulars" x={x} y={height - regulars} width={bar} height={regulars}/>
      <rect
        class="gone-home"
        x={x + width - bar}
        y="0"
        width={bar}
        height={F64(morning.gone_home) * per_person}
      />
      <rect
        class="detours"
        x={x}
        y={height * (1.0 - F64(morning.detour_percent) / 100.0) - 1.0}
        width={width}
        height="2"
      />
      if changed.has(morning.number) {
        <path
          class="changed"
          d="M{x} {height + mark_height} h{width} l{-width / 2.0} {1.5 - mark_height} z"
        />
      }
    }
  </svg>
}
