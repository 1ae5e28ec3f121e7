// The board, where the plan is drawn as cards and wires.
import icons
import page
import extra/gestures
import ./card { Card, WireLabel }
import ./commands
import ./controls { IconButton }
import ./desk
import ./rules/blame { Blame, blame_for }
import ./rules/layout { Wire }
import ./sketching

live blame = if desk.conflict is some(conflict) { blame_for(desk.plan, conflict) } else { Blame {} }

pub view Board() {
  task start_with_all_in_view { sketching.show_all() }

  task measure {
    await page.watch_rect("#board", found => {
      if found is some(rect) { sketching.set_frame(rect.width, rect.height) }
    })
  }

  task keep_selection_in_view {
    restart on desk.selected?.id

    if desk.selected is some(step) { sketching.reveal_card(step.spot) }
  }

  place = sketching.place

  <section class="board" class.about-safety={desk.conflict_basis == :safe} aria-label="Board">
    <div
      id="board"
      class="surface"
      style.background-position="{place.x}px {place.y}px"
      style.background-size="{40.0 * place.scale}px {40.0 * place.scale}px"
      on.pointerdown={sketching.press(event)}
      on.pointermove={sketching.move(event)}
      on.pointerup={sketching.lift(event)}
      on.pointercancel={sketching.cancel(event)}
      on.dblclick={if event.target_is_self { sketching.add_step_at(event) }}
      on.wheel.prevent={sketching.follow(gestures.wheel(event))}
    >
      <div class="drawing" style.translate="{place.x}px {place.y}px" style.scale={place.scale}>
        <Drawing/>
      </div>
    </div>
    if desk.plan.steps.is_empty() {
      <p class="blank">
        <b>"Draw the first filing or document."</b>
        "Double-click anywhere on the sheet, or press Add step."
      </p>
    }
    <div class="tools">
      <IconButton
        icon={icons.wand_sparkles}
        label="Tidy the board"
        on.click={commands.tidy_board()}
      />
      <IconButton icon={icons.minus} label="Zoom out" on.click={sketching.zoom(0.8)}/>
      <IconButton icon={icons.plus} label="Zoom in" on.click={sketching.zoom(1.25)}/>
      <IconButton icon={icons.maximize} label="Show all" on.click={sketching.show_all()}/>
    </div>
  </section>
}

view Drawing() {
  <svg aria-hidden="true">
    for wire in sketching.wires key (wire.link.from, wire.link.to) { <WirePath wire={wire}/> }
    if sketching.loose_wire is some(curve) { <path class="loose" d={curve.path()}/> }
  </svg>
  for step in sketching.steps {
    <Card step={step} is_blamed={@blame.steps.has(step.id)}/>
  }
  for wire in sketching.wires key (wire.link.from, wire.link.to) {
    <WireLabel
      wire={wire}
      is_blamed={@blame.links.has(wire.link)}
      is_stale={@blame.stale_links.has(wire.link)}
    />
  }
}

view WirePath(wire: Wire) {
  tip = wire.curve.end

  <g
    class="wire"
    class.blamed={@blame.links.has(wire.link)}
    class.expires={wire.link.max_age is not none}
  >
    <path d={wire.curve.path()}/>
    <path class="arrow" d="M {tip.x} {tip.y} l -9 -5 v 10 z"/>
  </g>
}
