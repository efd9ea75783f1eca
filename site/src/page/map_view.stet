// The canvas that shows the town. It turns the pointer, the wheel and the arrow keys into inputs
// for the session.
import browser
import icons { Icon }
import shading { Vec2, vec2 }
import extra/gestures { Pointers }
import ./play

// The map fills the window, so its keys work wherever the focus is.
pub fn press_key(event: KeyEvent) {
  (width, height) = Window.size()
  on_map = KeyEvent { ..event, target_is_self: true }
  motion = gestures.key(on_map, F64(width), F64(height)) else return
  play.send(:steer(motion))

  // A key that moves the cross mustn't also move a slider that has the focus.
  if play.has_cross { event.prevent_default() }
}

pub view MapView() {
  var pointers = Pointers.new()
  live cursor = play.readout?.cursor

  fn point(event: PointerEvent) { play.send(:point(vec2(F32(event.x), F32(event.y)))) }

  fn press(event: PointerEvent) {
    if event.button != 0 { return }
    @pointers.press(event)
    point(event)

    // A second finger starts a pinch, so the first lets go of whatever it held.
    play.send(if @pointers.count() == 1 { :press } else { :leave })
  }

  fn move(event: PointerEvent) {
    point(event)
    if @pointers.move(event) is some(motion) { play.send(:drag(motion)) }
  }

  fn cancel(event: PointerEvent) {
    @pointers.cancel(event)
    play.send(:leave)
  }

  <canvas
    class.can-click={@cursor == :clicking}
    class.can-carry={@cursor == :grabbing}
    role="img"
    aria-label="A harbor town from above, where a crowd from the ferry finds its way through crooked lanes."
    on.mount={play.draw_on(element)}
    on.pointerdown={press(event)}
    on.pointermove={move(event)}
    on.pointerup={play.send(:lift(@pointers.lift(event)))}
    on.pointercancel={cancel(event)}
    on.pointerleave={play.send(:leave)}
    on.wheel.prevent={play.send(:look(gestures.wheel(event, always_zooms: true)))}
  ></canvas>
}

// It's drawn over the panels, so that it's never lost behind one.
pub view CrossView(at: Vec2) {
  <div class="cross" style.left="{F64(at.x)}px" style.top="{F64(at.y)}px">
    <Icon name={icons.plus}/>
  </div>
}
