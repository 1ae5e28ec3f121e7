// The board, where the plan is drawn as cards and wires.
import icons
import page
import extra/gestures { Motion, Placement }
import ./camera { Frame }
import ./card { Card, WireLabel }
import ./desk
import ./controls { IconButton }
import ./rules/blame { Blame, blame_for }
import ./rules/layout { Area, Wire }

var frame = Frame { width: 900.0, height: 400.0 }
var pointers = gestures.Pointers.new()

// The board keeps the whole plan in view, until the person moves it herself.
var chosen_place: Placement? = none

live wires = layout.wires(desk.plan.steps, desk.plan.links)
live blame = if desk.conflict is some(conflict) { blame_for(desk.plan, conflict) } else { Blame {} }
live place = @chosen_place else camera.fitting(@content, @frame)

live content = {
  areas = desk.plan.steps.map(step => layout.card_at(step.spot))
    + @wires.map(wire => layout.label_at(wire.label))
  layout.around(areas) else Area { x: 0.0, y: 0.0, width: 1.0, height: 1.0 }
}

fn follow(motion: Motion) {
  var moved = copy @place
  moved.follow(motion, camera.least_scale, camera.most_scale)
  @chosen_place = moved
}

fn zoom(scale: F64) {
  follow(Motion { x: @frame.width / 2.0, y: @frame.height / 2.0, scale })
}

pub view Board() {
  task start_with_all_in_view { @chosen_place = none }

  task measure {
    await page.watch_rect("#board", found => {
      if found is some(rect) { @frame = Frame { width: rect.width, height: rect.height } }
    })
  }

  <section class="board" aria-label="Board">
    <div
      id="board"
      class="surface"
      style.background-position="{@place.x}px {@place.y}px"
      style.background-size="{40.0 * @place.scale}px {40.0 * @place.scale}px"
      on.pointerdown={if event.button == 0 { @pointers.press(event) }}
      on.pointermove={if @pointers.move(event) is some(motion) { follow(motion) }}
      on.pointerup={if @pointers.lift(event) { desk.select(none) }}
      on.pointercancel={@pointers.cancel(event)}
      on.wheel.prevent={follow(gestures.wheel(event))}
    >
      <div class="drawing" style.translate="{@place.x}px {@place.y}px" style.scale={@place.scale}>
        <svg aria-hidden="true">
          for wire in @wires key (wire.link.from, wire.link.to) { <WirePath wire={wire}/> }
        </svg>
        for step in desk.plan.steps {
          <Card step={step} is_blamed={@blame.steps.has(step.id)}/>
        }
        for wire in @wires key (wire.link.from, wire.link.to) {
          <WireLabel wire={wire} is_blamed={@blame.links.has(wire.link)}/>
        }
      </div>
    </div>
    <div class="tools">
      <IconButton icon={icons.minus} label="Zoom out" on.click={zoom(0.8)}/>
      <IconButton icon={icons.plus} label="Zoom in" on.click={zoom(1.25)}/>
      <IconButton icon={icons.maximize} label="Show all" on.click={@chosen_place = none}/>
    </div>
  </section>
}

view WirePath(wire: Wire) {
  tip = wire.curve.end

  <g
    class="wire"
    class.blamed={@blame.links.has(wire.link)}
    class.expires={wire.link.max_age is not none}
  >
    <path d={wire.curve.path()}/>
    <path class="arrow" d="M {tip.x} {tip.y} l -9 -5 v 10 z"/>
  </g>
}
