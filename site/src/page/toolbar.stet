// The controls along the bottom of the window, and the commands that they share with the keyboard.
import icons { Icon }
import widgets/dialog
import widgets/shortcuts { Command }
import ./play { Speed }
import ./reach { Tool }
import ./session { Input }

// `send` hands an input to the session.
pub type Action = send(Input) | pause | speed(Speed) | switch_lens | new_town | help

// Holding one of these keys down is still one press, and not a lane that flickers open and shut, or
// a bell that ends each morning as it begins.
pub fn Action.ignores_repeats(self) -> Bool {
  self is :send(:ring_bell | :toggle_cross | :click_at_cross | :grab | :put_back)
}

pub const commands: List<Command<Action>> = [
  Command { id: :send(:take_up(:barrier)), label: "Close lanes", keys: "l" },
  Command { id: :send(:take_up(:spyglass)), label: "Meet people", keys: "m" },
  Command { id: :send(:take_up(:reader)), label: "Read lanes", keys: "r" },
  Command { id: :send(:toggle_changes), label: "Show or hide your changes", keys: "h" },
  Command { id: :pause, label: "Pause or go on", keys: "p" },
  Command { id: :speed(:stroll), label: "Watch at a stroll", keys: "1" },
  Command { id: :speed(:hurry), label: "Watch in a hurry", keys: "2" },
  Command { id: :speed(:rush), label: "Let the mornings rush by", keys: "3" },
  Command { id: :send(:ring_bell), label: "Ring the bell", keys: "b" },
  Command { id: :switch_lens, label: "Change what colors show", keys: "c" },
  Command { id: :send(:toggle_cross), label: "Show or hide the cross", keys: "k" },
  Command { id: :send(:click_at_cross), label: "Click at the cross", keys: "x" },
  Command { id: :send(:grab), label: "Pick up or put down at the cross", keys: "g" },
  Command { id: :send(:put_back), label: "Put it back unmoved", keys: "escape" },
  Command { id: :help, label: "Help", keys: "?" },
]

var shows_help = false

pub fn run(action: Action) {
  match action {
    :send(input) => play.send(input)
    :pause => play.toggle_pause()
    :speed(speed) => play.set_speed(speed)
    :switch_lens => play.look_through(if play.lens == :workplace { :steering } else { :workplace })
    :new_town => offer_new_town()
    :help => @shows_help = true
  }
}

action offer_new_town() {
  skip if running

  detail = "This town, and all that its people have learned, will be gone."
  if await dialog.confirm("Sail to another town?", detail: detail, accept: "Sail") {
    play.sail_on()
  }
}

pub view Toolbar(tool: Tool, shows_changes: Bool, is_night: Bool) {
  <div class="panel toolbar">
    <div class="segmented tools" role="group" aria-label="Tool">
      for choice in Tool.all {
        <button class="small" aria-pressed={tool == choice} on.click={play.send(:take_up(choice))}>
          {choice.label}
        </button>
      }
    </div>
    <button
      class="ghost small open-changes"
      aria-label="Changes"
      aria-pressed={shows_changes}
      data-tip="Changes"
      data-tip-keys="H"
      on.click={play.send(:toggle_changes)}
    >
      <Icon name={icons.history}/><span>"Changes"</span>
    </button>
    <button
      class="ghost icon"
      aria-label={if play.is_paused { "Go on" } else { "Pause" }}
      data-tip="Pause or go on"
      data-tip-keys="P"
      on.click={run(:pause)}
    >
      <Icon name={if play.is_paused { icons.play } else { icons.pause }}/>
    </button>
    <div class="segmented" role="group" aria-label="Speed">
      for speed in Speed.all {
        <button class="small" aria-pressed={play.speed == speed} on.click={run(:speed(speed))}>
          "{speed.times}×"
        </button>
      }
    </div>
    <button
      class="ghost icon"
      aria-label="Ring the bell"
      disabled={is_night}
      data-tip="Ring the bell"
      data-tip-keys="B"
      on.click={play.send(:ring_bell)}
    >
      <Icon name={icons.bell}/>
    </button>
    <button
      class="ghost icon"
      aria-label="Another town"
      data-tip="Another town"
      on.click={run(:new_town)}
    >
      <Icon name={icons.ship}/>
    </button>
    <button
      class="ghost icon"
      aria-label="Help"
      data-tip="Help"
      data-tip-keys="?"
      on.click={run(:help)}
    >
      <Icon name={icons.circle_question_mark}/>
    </button>
  </div>
  if @shows_help { <Help on.close={@shows_help = false}/> }
  <dialog.ConfirmDialog/>
}

view Help(on.close) {
  <dialog.Dialog class="help stack" aria-label="Help" on.close={on.close()}>
    <h2 tabindex="-1" autofocus>"Who knows the way?"</h2>
    <p>
      "Strangers, in pale coats, know only roughly where their work lies. They follow whoever walks "
      "briskly in about that direction, and leave when the direction seems wrong. Each morning they "
      "memorize a few junctions of the way they came, until they stride along in full color and "
      "are followed in their turn."
    </p>
    <p>
      "The pavement turns gold on useful routes, and rose where people confidently go the long way "
      "round. Close a bridge for a few mornings, open it again, and see how long the detour lasts."
    </p>
    <p>
      "With Close lanes in hand, click a lane to close or open it, or a sign to turn it. Only Close "
      "lanes turns a sign: with Meet people or Read lanes, a click goes to the passenger or the lane "
      "there. With any tool, drag a sign or a workplace to move it, and press Escape to back out. "
      "Scroll or pinch to zoom, and drag or use the arrow keys to look around."
    </p>
    <p>
      "With Read lanes in hand, click a lane to see who crossed it on the last finished morning, and "
      "where its rose came from. A source is a passenger who went their own way, a sign, a closing or "
      "a move, and it's handed on to whoever follows or remembers that turning. Choose one to trace "
      "it: its lanes light up, more strongly where it had more. Choose it again to stop."
    </p>
    <p>
      "Changes, the button with a clock, lists your latest 30 and the rose that came from each, and "
      "they can be traced too. The chart marks their mornings. One that's made at night counts "
      "toward the next morning."
    </p>
    <p>
      "Ring the bell, the button beside the speeds, ends a morning there and then. Everyone who hasn't "
      "got to work goes home, even if they're still aboard, and about half of them never come back."
    </p>
    <p>
      "To play without a pointer, press K for a cross that stands for it. The arrow keys then move "
      "the cross, and + and - zoom. In a card, Tab goes from source to source, and Enter chooses."
    </p>
    <p>"A town isn't saved, so a reload starts again."</p>
    <shortcuts.Sheet commands={commands}/>
    <button class="primary" on.click={on.close()}>"Back to the town"</button>
  </dialog.Dialog>
}
