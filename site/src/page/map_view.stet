// The canvas that shows the town. It turns the pointer, the wheel and the arrow keys into inputs
// for the session.
import browser
import shading { vec2 }
import extra/gestures { Pointers }
import ./play

// The map fills the window, so its keys work wherever the focus is.
pub fn press_key(event: KeyEvent) {
  (width, height) = Window.size()
  on_map = KeyEvent { ..event, target_is_self: true }
  if gestures.key(on_map, F64(width), F64(height)) is some(motion) { play.send(:look(motion)) }
}

pub view MapView() {
  var pointers = Pointers.new()
  live target = play.readout?.target

  fn point(event: PointerEvent) { play.send(:point(vec2(F32(event.x), F32(event.y)))) }

  fn press(event: PointerEvent) {
    if event.button != 0 { return }
    @pointers.press(event)
    point(event)

    // A second finger starts a pinch, so the first lets go of whatever it held.
    play.send(if @pointers.count() == 1 { :press } else { :leave })
  }

  fn move(event: PointerEvent) {
    point(event)
    if @pointers.move(event) is some(motion) { play.send(:drag(motion)) }
  }

  fn cancel(event: PointerEvent) {
    @pointers.cancel(event)
    play.send(:leave)
  }

  <canvas
    class.can-click={@target is not none}
    class.can-carry={@target?.can_be_carried() == true}
    role="img"
    aria-label="A harbor town from above, where a crowd from the ferry finds its way through crooked lanes."
    on.mount={play.draw_on(element)}
    on.pointerdown={press(event)}
    on.pointermove={move(event)}
    on.pointerup={play.send(:lift(@pointers.lift(event)))}
    on.pointercancel={cancel(event)}
    on.pointerleave={play.send(:leave)}
    on.wheel.prevent={play.send(:look(gestures.wheel(event, always_zooms: true)))}
  ></canvas>
}
