// Takes the timeline's place while nothing fits, or when she asks why no schedule is safe. It shows
// the two trails that can't both be kept.
import icons { Icon }
import ./clock
import ./desk
import ./editors
import ./forecast { RenewalForecast }
import ./reasons { Reasons }
import ./rules/blame { blame_for, rests_on_a_pin }
import ./rules/renewal { suggest }
import ./rules/schedule { Conflict }
import ./rules/trail { squeeze }
import ./words

pub view ConflictPanel(conflict: Conflict) {
  live found = squeeze(conflict, desk.plan.steps.size)

  name = desk.plan.steps[@found.position].details.name
  is_about_safety = desk.conflict_basis == :safe
  is_counted = @found.origin is not none
  earliest = words.day_or_count(@found.earliest(), is_counted, clock.today)
  latest = words.day_or_count(@found.latest(), is_counted, clock.today)

  <section class="conflict" class.about-safety={is_about_safety} aria-label="Conflict">
    <div class="summary">
      <p class="stamp">
        if is_about_safety { "A safe schedule misses by " } else { "Misses by " }
        <b>{words.days(conflict.miss())}</b>
      </p>
      <h2>
        if is_about_safety { "To be safe, " }
        "{name} can’t be before "
        <span>{earliest}</span>
        ", and can’t be after "
        <span>{latest}</span> "."
      </h2>
      if @found.origin is some(origin) {
        <p class="origin muted">
          if not rests_on_a_pin(desk.plan, clock.today, desk.conflict_basis, conflict) {
            if is_about_safety {
              "No choice of dates would be safe. "
            } else {
              "No choice of dates would help. "
            }
          }
          "Day 0 is the date of {desk.plan.steps[origin].details.name}."
        </p>
      }
      <Repairs conflict={conflict}/>
      if desk.conflicts.size > 1 { <Pager/> }
    </div>
    <div>
      <h3>"Not before {earliest}"</h3>
      <Reasons
        class="pushing"
        stops={@found.pushing}
        basis={desk.conflict_basis}
        is_counted={is_counted}
      />
    </div>
    <div>
      <h3>"Not after {latest}"</h3>
      <Reasons
        class="capping"
        stops={@found.capping}
        basis={desk.conflict_basis}
        is_counted={is_counted}
      />
    </div>
  </section>
}

view Repairs(conflict: Conflict) {
  live renewals = blame_for(desk.plan, conflict).stale_links
    .filter_map(link => suggest(desk.plan, link, clock.today, basis: desk.conflict_basis))

  for renewal in @renewals key renewal.original {
    <div class="repair">
      <button class="primary" on.click={editors.open(:renewal(renewal))}>
        <Icon name={icons.refresh_cw}/>"Renew {words.name_of(desk.plan, renewal.original)}"
      </button>
      <RenewalForecast renewal={renewal}/>
    </div>
  }
  if @renewals.is_empty() {
    <p class="muted">
      "Nothing goes stale here, so a renewal wouldn’t help. Select a step or a wire’s label to change it."
    </p>
  }
  if conflict.chain.limits.any(limit => limit.cause == :today) {
    <p class="muted">"If a step has already happened, pin its real date."</p>
  }
}

view Pager() {
  (shown, count) = (desk.conflict_shown, desk.conflicts.size)

  <p class="pager">
    <span>"Conflict {shown + 1} of {count}"</span>
    <button class="small" on.click={desk.show_conflict((shown + 1) % count)}>
      "Next conflict"<Icon name={icons.chevron_right}/>
    </button>
  </p>
}
