// What the pointer is doing on the board. A drag only changes the plan when it's let go.
import extra/gestures { Motion, Placement }
import ./camera { Frame }
import ./desk
import ./editors
import ./rules/layout { Area, Curve, Point, card_at, card_height, card_width }
import ./rules/placing { snapped, spot_at }
import ./rules/plan { Spot, Step, StepId }

pub type Handle = sheet | card(StepId) | outlet(StepId)

// `start` and `now` are where the pointer is on the board, and not on the screen.
data Drag { handle: Handle, start: Point, now: Point }

var frame = Frame { width: 900.0, height: 400.0 }
var pointers = gestures.Pointers.new()
var reached = Handle.sheet
var drag: Drag? = none
var has_moved = false

// The board keeps the whole plan in view, until the person moves something herself.
var chosen_place: Placement? = none

pub live place = @chosen_place else camera.fitting(@content, @frame)
pub live steps = desk.plan.steps.map(step => Step { ..step, spot: dragged_spot(step, @drag) })
live has_strips = desk.plan.steps.any(step => step.is_waiting or step.quote().has_range())
pub live wires = layout.wires(@steps, desk.plan.links, has_strips: @has_strips)

pub live loose_wire: Curve? = if @drag is some(held)
    and held.handle is :outlet(id)
    and desk.plan.step(id) is some(step) {
  Curve { start: layout.outlet(step.spot), end: held.now }
} else {
  none
}

pub live aimed_at: StepId? = if @loose_wire is some(curve) {
  step_under(desk.plan.steps, curve.end)
} else {
  none
}

live content = {
  areas = @steps.map(step => card_at(step.spot)) + @wires.map(wire => layout.label_at(wire.label))
  layout.around(areas) else Area { x: 0.0, y: 0.0, width: 1.0, height: 1.0 }
}

fn dragged_spot(step: Step, current: Drag?) -> Spot {
  held = current else return step.spot
  if held.handle != :card(step.id) or held.now == held.start { return step.spot }
  snapped(Point {
    x: F64(step.spot.x) + held.now.x - held.start.x,
    y: F64(step.spot.y) + held.now.y - held.start.y,
  })
}

fn step_under(all: [Step], point: Point) -> StepId? {
  all.last_where(step => card_at(step.spot).grown(10.0).has(point))?.id
}

fn point_of(event: PointerEvent) -> Point {
  (x, y) = @place.point_under(event.x, event.y)
  Point { x, y }
}

// A card hears a press before the board does, and says here which part of it was pressed.
pub fn reach_for(handle: Handle) { @reached = handle }

pub fn press(event: PointerEvent) {
  pressed = replace(edit @reached, :sheet)
  if event.button != 0 { return }

  // A second finger turns any drag into a pinch.
  @pointers.press(event)
  handle = if @pointers.count() > 1 { Handle.sheet } else { pressed }
  @drag = Drag { handle, start: point_of(event), now: point_of(event) }
  @has_moved = false
}

pub fn move(event: PointerEvent) {
  motion = @pointers.move(event) else return
  @has_moved = true
  held = copy @drag else return
  if held.handle == :sheet { return follow(motion) }

  @chosen_place = @place
  @drag = Drag { ..held, now: point_of(event) }
}

pub fn lift(event: PointerEvent) {
  is_tap = @pointers.lift(event)
  if @pointers.count() > 0 { return }

  held = @drag.take() else return
  is_inside = 0.0 <= event.x <= event.width and 0.0 <= event.y <= event.height
  match held.handle {
    :sheet => if is_tap { desk.select(none) }
    :card(id) => if @has_moved {
      move_card(id, dragged_spot(desk.plan.step(id) else return, held))
    }
    :outlet(id) => if @has_moved and is_inside { drop_wire(id, held.now) }
  }
}

pub fn cancel(event: PointerEvent) {
  @pointers.cancel(event)
  @drag = none
}

// Abandons a drag. Returns false if there wasn't one.
pub fn let_go() -> Bool { @drag.take() is not none }

// The browser sends a click at the end of a drag too. One from the keyboard has no count.
pub fn is_click(event: PointerEvent) -> Bool { event.click_count == 0 or not @has_moved }

fn move_card(id: StepId, spot: Spot) { desk.change(draft => draft.move_step(id, spot)) }

// A wire that's dropped on the bare sheet leads to a new step.
fn drop_wire(from: StepId, end: Point) {
  match step_under(desk.plan.steps, end) {
    some(to) => if to != from { editors.open(:link(from, to)) }
    none => editors.open(:new_step(snapped(Point { x: end.x, y: end.y - card_height / 2.0 }), from))
  }
}

pub fn add_step_at(event: PointerEvent) {
  middle = point_of(event)
  corner = Point { x: middle.x - card_width / 2.0, y: middle.y - card_height / 2.0 }
  editors.open(:new_step(snapped(corner), none))
}

pub fn nudge(step: Step, event: KeyEvent) {
  (across, down) = match event.key {
    "ArrowLeft" => (-20, 0)
    "ArrowRight" => (20, 0)
    "ArrowUp" => (0, -20)
    "ArrowDown" => (0, 20)
    else => return
  }

  event.prevent_default()
  spot = spot_at(step.spot.x + across, step.spot.y + down)
  move_card(step.id, spot)
  reveal_card(spot)
}

pub fn follow(motion: Motion) {
  var moved = copy @place
  moved.follow(motion, camera.least_scale, camera.most_scale)
  @chosen_place = moved
}

pub fn zoom(scale: F64) {
  follow(Motion { x: @frame.width / 2.0, y: @frame.height / 2.0, scale })
}

pub fn show_all() { @chosen_place = none }

pub fn set_frame(width: F64, height: F64) { @frame = Frame { width, height } }

pub fn reveal_card(spot: Spot) {
  revealed = camera.revealing(@place, card_at(spot), @frame)
  if @drag is none and revealed != @place { @chosen_place = revealed }
}
