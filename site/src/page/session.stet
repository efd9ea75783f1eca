// One visit to the world. It hands each of the viewer's inputs to the hand, the card or the camera,
// and carries out the clicks and drops that come of them.
import shading { Vec2 }
import extra/gestures { Motion }
import ../people/crowd { Percent }
import ../people/sources { Passenger, Source }
import ../scene/ferry { Ferry }
import ../scene/figures { Figure }
import ../scene/overlay { Overlay }
import ../scene/palette { Lens }
import ../scene/scene { Shot }
import ../timetable
import ../world { World }
import ./camera { Camera }
import ./card { Card }
import ./clearing { Cover }
import ./grip
import ./hand { Act, Hand }
import ./reach { Reach, Tool }
import ./room
import ./town_clock { TownClock }

// The page opens with the crowd already pouring up the pier.
const opening_tick = 480

// Points are in the window's pixels. `look` is a turn of the wheel, and `steer` is an arrow key or
// a zoom key. `look_away` closes whichever card is open.
pub type Input =
  | point(Vec2)
  | leave
  | press
  | drag(Motion)
  | lift(is_click: Bool)
  | look(Motion)
  | steer(Motion)
  | toggle_cross
  | hide_cross
  | click_at_cross
  | grab
  | put_back
  | take_up(Tool)
  | toggle_changes
  | trace(Source)
  | meet(Passenger)
  | look_away
  | ring_bell

pub type Session {
  pub readonly world: World,
  pub readonly figures: List<Figure>,
  pub readonly camera: Camera,
  pub readonly tool: Tool = :barrier,
  pub readonly card: Card = :closed,
  pub readonly hand: Hand = Hand.new(),
  clock: TownClock = TownClock.new(),
}

pub fn Session.new(seed: Int, window: Vec2) -> Session {
  var world = World.new(seed)
  for _ in 0..opening_tick { world.step() }
  var crowd = figures.line_up(world.crowd.walkers.size)
  figures.follow(edit crowd, world, Ferry.at_time(opening_tick), opening_tick)
  Session { world, figures: crowd, camera: Camera.new(window) }
}

pub fn Session.resize(edit self, window: Vec2) {
  @camera.resize(window)
  @hand.resize(window)
}

pub fn Session.set_turnover(edit self, share: Percent) { @world.turnover = share }

// ## Time

// Lets some real time pass. A followed passenger is kept clear of the `panels`.
pub fn Session.advance(edit self, seconds: F32, speed: F32, panels: [Cover] = []) {
  morning = @world.morning
  @clock.advance(seconds, speed, edit @world, edit @figures)
  if @world.morning != morning { @card.follow_afresh() }  // Everyone is back on the ferry.
  @move_camera(seconds, panels)
}

fn Session.move_camera(edit self, seconds: F32, panels: [Cover]) {
  // The map doesn't slide from under something that's in hand.
  if @hand.held()?.to_carry is not none { return @card.follow_afresh() }

  @camera.make_room(room.covered_share(@card, @camera.window), seconds)
  match edit @card {
    :passenger(seat, some(following)) =>
      following.advance(seconds, @figures[seat].at, panels, edit @camera)
    :passenger(_, none) => {}  // The map stays where the viewer left it, even past its edge.
    :closed | :reading(_, _) => @camera.ease_back(seconds)
  }
}

// Figures glide on as they fade, and would stay in the lanes during a pause, so they go at once.
// Those who are still aboard are back on deck by the next frame.
fn Session.ring_bell(edit self) {
  if @world.is_night() { return }
  @world.ring_bell()
  for edit figure in @figures { figure.presence = 0 }
}

// ## What the viewer does

pub fn Session.receive(edit self, input: Input) {
  // With no cross, X and G do nothing.
  claim if old @hand.cross is none and input is :click_at_cross | :grab {
    identical(self, old self)
  }

  // Only a click or a drop changes the town, so whatever is let go of in any other way is unmoved.
  claim input is :lift(_) | :click_at_cross | :grab | :ring_bell or identical(@world, old @world)
  claim if input == :ring_bell { identical(@world.town, old @world.town) }
  claim if input == :grab and not old @hand.carries_by_cross() { identical(@world, old @world) }
  claim if input is :put_back | :toggle_cross | :hide_cross | :point(_) {
    not @hand.carries_by_cross()
  }

  // After Escape the pointer holds nothing until it's pressed again, and letting go does nothing.
  claim if input == :put_back or (not old @hand.holds_by_pointer() and input != :press) {
    not @hand.holds_by_pointer()
  }

  claim if input is :lift(_) and not old @hand.holds_by_pointer() { identical(@world, old @world) }

  // The bell ends the morning, and leaves the tool, the cross, what's carried and any card or
  // trace.
  claim if input == :ring_bell {
    @world.tick >= timetable.last_bell
      and identical(self, Session { ..old self, world: @world, figures: @figures })
  }

  // With Meet people or Read lanes in hand, no click changes the town, and nothing closes a lane.
  claim if old @tool is :spyglass | :reader {
    @world.town.closed == old @world.town.closed
      and (input is not :lift(true) | :click_at_cross or identical(@world, old @world))
  }

  match input {
    :point(at) => @hand.point(at)
    :leave => @hand.leave()
    :press => @hand.press(@reach())
    :drag(motion) => if @hand.drag(motion) {
      @card.stop_following()
      @camera.obey(motion)
    }
    :lift(is_click) => @carry_out(@hand.lift(is_click, @camera))
    :look(motion) => {
      if slides(motion) { @card.stop_following() }
      @camera.obey(motion)
    }
    :steer(motion) => {
      if slides(motion) { @card.stop_following() }
      @hand.steer(motion, edit @camera)
    }
    :toggle_cross => @hand.toggle_cross(@camera.window)
    :hide_cross => @hand.hide_cross()
    :click_at_cross => @carry_out(@hand.click_at_cross(@reach()))
    :grab => @carry_out(@hand.grab(@reach(), @camera))
    :put_back => @hand.put_back()
    :take_up(tool) => @take_up(tool)
    :toggle_changes => @card.toggle_changes()
    :trace(source) => @card.toggle_trace(source)
    :meet(who) => if @world.crowd.still_comes(who) { @card.watch(who.seat) }
    :look_away => @card = :closed
    :ring_bell => @ring_bell()
  }
}

// An arrow key leaves a followed passenger, but a zoom by the wheel or the keys stays with them.
fn slides(motion: Motion) -> Bool { motion.dx != 0.0 or motion.dy != 0.0 }

// In the middle of a click, it goes to whatever is there for the new tool.
fn Session.take_up(edit self, tool: Tool) {
  if replace(edit @tool, tool) != tool and @hand.hold is :pressing(_) { @hand.press(@pointed_at()) }
}

fn Session.carry_out(edit self, act: Act?) {
  match (act else return, @tool) {
    (:put_down(drop), _) => @world.town.put_down(drop)
    (:click(:person(seat)), _) => @card.watch(seat)
    (:click(:lane(id)), :reader) => @card.read(:lane(id))
    (:click(:lane(id)), :barrier) => @world.town.toggle_lane(id)
    (:click(:fixture(:sign(index))), :barrier) => @world.town.turn_sign(index)
    (:click(_), _) => {}
  }
}

// What the viewer is holding, or else what they're pointing at.
pub fn Session.reach(self) -> Reach { @hand.held() else @pointed_at() }

fn Session.pointed_at(self) -> Reach {
  at = @hand.aim(@camera) else return Reach {}
  Reach.at(at, hand.slack(@camera), @tool, @world.town, @figures)
}

// ## Drawing

fn Session.overlay(self) -> Overlay {
  var marks = Overlay {}
  @card.show(@world, @figures, edit marks)
  if @hand.drop(@camera) is some(drop) {
    grip.show(drop, @world, edit marks)
  } else {
    @reach().show(@world.town, @figures, edit marks)
  }

  marks
}

pub fn Session.shot(self, lens: Lens) -> Shot {
  Shot {
    view: @camera.view(),
    clock: @clock.time_of_day(@world),
    seconds: @clock.seconds,
    lens,
    overlay: @overlay(),
  }
}
