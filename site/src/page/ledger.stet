// The panel that counts this morning's passengers, and the names beside the workplaces.
import icons { Icon }
import ../scene/palette { Lens, Steering }
import ./play
import ./readout { Nameplate, Readout }

pub view Ledger(now: Readout, on.more) {
  <section class="panel ledger" aria-label="This morning">
    <hgroup>
      <h1>"Off the Morning Ferry"</h1>
      <p><strong>"Morning {now.morning}"</strong>" · {now.phase}"</p>
    </hgroup>
    <button
      class="ghost small open-more"
      aria-label="More"
      aria-haspopup="dialog"
      on.click={on.more()}
    >
      <Icon name={icons.sliders_horizontal}/><span>"More"</span>
    </button>
    <div class="share-bar" aria-hidden="true">
      <span class="arrived" style.width="{percent(now.arrived, now.passengers)}%"></span>
      <span class="walking" style.width="{percent(now.walking, now.passengers)}%"></span>
      <span class="gone-home" style.width="{percent(now.gone_home, now.passengers)}%"></span>
    </div>
    <dl class="roll">
      <div><dt>"Ashore"</dt><dd>{now.ashore.with_commas()}</dd></div>
      <div class="arrived"><dt>"Arrived"</dt><dd>{now.arrived.with_commas()}</dd></div>
      <div class="walking"><dt>"Walking"</dt><dd>{now.walking.with_commas()}</dd></div>
      <div class="gone-home"><dt>"Gone home"</dt><dd>{now.gone_home.with_commas()}</dd></div>
    </dl>
    <Wayfinding counts={now.steering}/>
  </section>
}

// How many people are steering by what, and the choice of colors.
pub view Wayfinding(counts: List<Int>) {
  <dl class="steering">
    for steering in Steering.all {
      <div>
        <dt>
          if play.lens == :steering { <Swatch color={steering.color}/> }{steering.label}
        </dt>
        <dd>{counts[Int(steering)].with_commas()}</dd>
      </div>
    }
  </dl>
  <div class="lens">
    "Color by"
    <div class="segmented" role="group" aria-label="Color people by">
      for lens in Lens.all {
        <button class="small" aria-pressed={play.lens == lens} on.click={play.look_through(lens)}>
          {lens.label}
        </button>
      }
    </div>
  </div>
}

fn percent(part: Int, whole: Int) -> F64 { F64(part) * 100.0 / F64(max(whole, 1)) }

pub view Swatch(color: u32) {
  <span
    class="swatch"
    style.background-color="rgb({color >> 16} {(color >> 8) & 255} {color & 255})"
  ></span>
}

pub view Nameplates(nameplates: List<Nameplate>) {
  <ul class="nameplates" aria-label="Workplaces">
    for plate in nameplates {
      <li
        data-workplace={plate.workplace.name}
        class.unseen={not plate.is_shown}
        style.--x="{F64(plate.at.x)}px"
        style.--y="{F64(plate.at.y)}px"
      >
        <strong>{plate.workplace.title}</strong>" {plate.arrived}/{plate.staff}"
      </li>
    }
  </ul>
}
