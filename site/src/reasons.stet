// A trail of requirements, with the date that each one leads to.
import ./clock
import ./desk
import ./rules/requirements { Basis }
import ./rules/trail { Stop }
import ./words

// With `is_counted`, the stops' days are counted from some step, and aren't dates.
pub view Reasons(stops: List<Stop>, basis: Basis, is_counted: Bool = false, ...ol) {
  <ol class="reasons" ...>
    for i, stop in stops key i {
      step = desk.plan.steps.get(stop.position) else continue
      <li data-cause={stop.limit.cause}>
        <b class="day">{words.day_or_count(stop.day, is_counted, clock.today)}</b>
        <div>
          <button class="link" on.click={desk.select(step.id)}>{step.details.name}</button>
          <small>{words.requirement(desk.plan, stop.limit, clock.today, basis)}</small>
        </div>
      </li>
    }
  </ol>
}
