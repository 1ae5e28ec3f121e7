// A renewal is a second copy of a document, which takes over where the first would have gone stale.
import format { Flat }
import ./agenda { Entry }
import ./chain { Schedule }
import ./placing { spot_before }
import ./plan { Day, Details, Link, Name, Plan, Quote, Step, StepId, keeps_real_dates }
import ./requirements { Basis, is_workable, suits_link }
import ./safety { Safety, standing_of }
import ./schedule { Conflict, Impasse, Outcome, can_fall_on, solve }

pub data Renewal {
  original: StepId,
  // The steps that will rely on the renewal in place of the original.
  serves: List<StepId>,
  name: Name,
  quote: Quote,
  // Some offices only renew what hasn't expired yet.
  is_extension: Bool = false,
  // The steps that the original needed fresh, and that the office won't ask for again.
  waives: List<StepId> = [],
}

// A renewal that's named after its original, and has its quote.
pub fn renewal_of(original: Step, serves: [StepId]) -> Renewal {
  name = Name.of("{original.details.name} renewal") else "Renewal"
  Renewal { original: original.id, serves, name, quote: original.quote() }
}

// The renewal that's suggested for a link. It serves the other unpinned uses that can go stale
// too, if that leaves a smaller figure.
pub fn suggest(plan: Plan, link: Link, today: Day, basis: Basis = :expected) -> Renewal? {
  for_one = renewal_of(try plan.step(link.from), [link.to])
  others = plan.expiring_uses(link.from)
    .map(use => use.to)
    .filter(id => id != link.to and plan.step(id)?.pin is none)
  if others.is_empty() { return for_one }

  for_all = Renewal { ..for_one, serves: for_one.serves + others }
  left = days_missed(plan, for_one, today, basis)
  if left == 0 { return for_one }
  left_by_all = days_missed(plan, for_all, today, basis) else return for_one
  if left is some(days) and days <= left_by_all { for_one } else { for_all }
}

// Fitting counts as 0. A plan in which nothing fits has no safe figure.
fn days_missed(plan: Plan, renewal: Renewal, today: Day, basis: Basis) -> Int? {
  match prospect(plan, renewal, today, basis: basis) {
    :fits(_) => 0
    :misses(left) if basis == :expected or prospect(plan, renewal, today) is :fits(_) => left.miss
    else => none
  }
}

pub spec fn Renewal.takes_over(self, link: Link) -> Bool {
  link.from == @original and @serves.has(link.to)
}

// Whether the link is a need of the original that the renewal has too.
pub spec fn Renewal.inherits(self, link: Link) -> Bool {
  link.to == @original and link.max_age is not none and not @waives.has(link.from)
}

pub spec fn Renewal.is_inherited(self, id: StepId, link: Link, links: [Link]) -> Bool {
  was = Link { ..link, to: @original }
  link.to == id and links.has(was) and @inherits(was)
}

// What becomes of a link, once the renewal has been added as `id`.
pub spec fn Renewal.rewired(self, id: StepId, link: Link) -> Link {
  if @takes_over(link) { Link { ..link, from: id } } else { link }
}

pub spec fn Renewal.is_carried_over(self, id: StepId, link: Link, links: [Link]) -> Bool {
  was = if link.from == id { Link { ..link, from: @original } } else { link }
  links.has(was) and @rewired(id, was) == link
}

// The renewal follows its original. An extension is due when the first of its uses goes stale.
pub spec fn Renewal.is_tied_by(self, id: StepId, tie: Link, links: [Link]) -> Bool {
  tie.joins(@original, id) and tie.wait == 0 and match tie.max_age {
    none => not @is_extension
    some(due) => @is_extension
      and (any link in links { @takes_over(link) and link.max_age == due })
      and every link in links {
        if @takes_over(link) and link.max_age is some(age) { due <= age }
      }
  }
}

fn kept_needs(plan: Plan, renewal: Renewal) -> List<Link> {
  claim every link: Link {
    result.has(link) == (plan.links.has(link) and renewal.inherits(link))
  }

  plan.expiring_needs(renewal.original).filter(link => not renewal.waives.has(link.from))
}

// Returns the renewal's id. It's none if the plan is full, or nothing that it serves can go stale.
pub fn renew(edit plan: Plan, renewal: Renewal) -> StepId? {
  spec before = old plan
  claim keeps_real_dates(before.steps, plan.steps)
  claim (result is not none)
    == (before.has_room()
      and any link in before.links { renewal.takes_over(link) and link.max_age is not none })
  claim if result is none { identical(plan, before) }

  // It adds one step, as it was asked for, and changes no other.
  claim if result is some(id) {
    plan.steps.last() is some(added)
      and plan.steps == before.steps + [added]
      and added.id == id
      and added.pin is none
      and added.details
        == Details { name: renewal.name, kind: added.details.kind, quote: Flat(renewal.quote) }
  }

  // Every wait and age survives.
  claim if result is some(id) {
    every link in before.links { plan.links.has(renewal.rewired(id, link)) }
  }

  // It needs whatever the original needed fresh, on the same terms, unless that was waived.
  claim if result is some(id) {
    every link in before.links {
      if renewal.inherits(link) { plan.links.has(Link { ..link, to: id }) }
    }
  }

  // The only other new link is from the original, and none that was taken over is left behind.
  claim if result is some(id) {
    plan.link(renewal.original, id) is some(tie) and renewal.is_tied_by(id, tie, before.links)
  }

  claim if result is some(id) {
    every link in plan.links {
      link.joins(renewal.original, id)
        or renewal.is_carried_over(id, link, before.links)
        or renewal.is_inherited(id, link, before.links)
    }
  }

  kind = (try plan.step(renewal.original)).details.kind
  links = plan.links.filter(link => link.from == renewal.original and renewal.serves.has(link.to))
  needs = kept_needs(plan, renewal)
  shortest_life = try links.filter_map(link => link.max_age).min()
  spot = spot_before(plan.steps, (try plan.step(links[0].to)).spot)
  id = try plan.add_step(Details { name: renewal.name, kind, quote: Flat(renewal.quote) }, spot)

  // The renewal is held to the same waits and ages, so that no office's rule is dropped.
  for at, link in links {
    invariant every other: Link {
      plan.links.has(other)
        == if other.from == id {
          links[..at].has(Link { ..other, from: renewal.original })
        } else {
          before.links.has(other) and not links[..at].has(other)
        }
    }

    plan.unwire(link.from, link.to)
    plan.wire(Link { ..link, from: id })
  }

  prove every link in plan.links { renewal.is_carried_over(id, link, before.links) } by {
    prove plan.links.has(link)
    cases link.from == id
  }

  spec carried = plan.links
  for at, need in needs {
    invariant every other: Link {
      plan.links.has(other)
        == if other.to == id {
          needs[..at].has(Link { ..other, to: renewal.original })
        } else {
          carried.has(other)
        }
    }

    plan.wire(Link { ..need, to: id })
  }

  // Until it's tied to its original, each link is either one that was there or a need that's kept.
  prove every link in plan.links {
    if link.to == id {
      renewal.is_inherited(id, link, before.links)
    } else {
      renewal.is_carried_over(id, link, before.links)
    }
  } by {
    prove plan.links.has(link)
    cases link.to == id
  }

  max_age = if renewal.is_extension { some(shortest_life) } else { none }
  plan.wire(Link { from: renewal.original, to: id, max_age })
  prove plan.links.has(Link { from: renewal.original, to: id, max_age })
  id
}

pub type Prospect = fits(Entry) | misses(Impasse) | refused

// The plan as `renew` would leave it.
pub fn renewed(take plan: Plan, renewal: Renewal) -> Plan {
  _ = renew(edit plan, renewal)
  plan
}

// What would come of adding a renewal.
pub fn prospect(plan: Plan, renewal: Renewal, today: Day, basis: Basis = :expected) -> Prospect {
  spec after = renewed(plan, renewal)
  claim (result is :refused) == (after == plan)

  // A renewal that's said to repair the plan does, on each day of the window that it was given.
  claim if result is :fits(entry) {
    solve(after, today, basis: basis) is :workable(_)
      and entry.step == after.steps[plan.steps.size]
      and every day: Int {
        entry.window.offers(day) == can_fall_on(after, today, basis, plan.steps.size, day)
      }
  }

  claim if result is :misses(left) { solve(after, today, basis: basis) == :impossible(left) }

  (draft, position) = (renewed(plan, renewal), plan.steps.size)
  step = draft.steps.get(position) else return :refused
  prospect_in(solve(draft, today, basis: basis), step, position)
}

fn prospect_in(outcome: Outcome, step: Step, position: Size) -> Prospect {
  match outcome {
    :workable(windows) => :fits(Entry { step, window: windows[position] })
    :impossible(impasse) => :misses(impasse)
  }
}

// A renewal's prospect, with the safety of the plan that it would leave.
pub data Outlook { prospect: Prospect, safety: Safety? = none }

pub fn outlook_of(plan: Plan, renewal: Renewal, today: Day) -> Outlook {
  claim result.prospect == prospect(plan, renewal, today)
  claim result.safety
    == if result.prospect is :refused {
      none
    } else {
      standing_of(renewed(plan, renewal), today).safety
    }

  (draft, position) = (renewed(plan, renewal), plan.steps.size)
  step = draft.steps.get(position) else return Outlook { prospect: :refused }
  after = standing_of(draft, today)
  Outlook { prospect: prospect_in(after.outcome, step, position), safety: after.safety }
}

fn Renewal.waiving(self, ids: [StepId]) -> Renewal { Renewal { ..self, waives: @waives + ids } }

// If these steps weren't needed again, the renewed plan would fit, or would have a safe schedule.
pub type WayOut = fits(needs: List<StepId>, safety: Safety?) | safe(needs: List<StepId>)

// Whether waiving all of a renewal's needs would mend what its `outlook` misses.
pub fn way_out(plan: Plan, renewal: Renewal, today: Day, outlook: Outlook) -> WayOut? {
  spec kept = kept_needs(plan, renewal).map(link => link.from)
  claim if result is some(:fits(needs, safety)) {
    after = renewed(plan, renewal.waiving(needs))
    needs == kept
      and solve(after, today) is :workable(_)
      and safety == standing_of(after, today).safety
  }

  claim if result is some(:safe(needs)) {
    needs == kept
      and solve(renewed(plan, renewal.waiving(needs)), today, basis: :safe) is :workable(_)
  }

  sources = kept_needs(plan, renewal).map(link => link.from)
  if sources.is_empty() { return none }
  waived = renewal.waiving(sources)
  if outlook.prospect is :misses(_) {
    without = outlook_of(plan, waived, today)
    if without.prospect is :fits(_) { return :fits(sources, without.safety) }
  } else if outlook.safety is some(:misses(_)) {
    if prospect(plan, waived, today, basis: :safe) is :fits(_) { return :safe(sources) }
  }

  none
}

// A renewal is never said to repair the plan by being filed on a document that's stale. Every
// workable schedule of the renewed plan keeps each need that wasn't waived.
pub proof fn repairs_keep_needs(
  plan: Plan,
  renewal: Renewal,
  today: Day,
  basis: Basis,
  need: Link,
  schedule: Schedule,
) {
  spec after = renewed(plan, renewal)

  require plan.links.has(need) and need.to == renewal.original and not renewal.waives.has(need.from)

  claim if need.max_age is not none
      and prospect(plan, renewal, today, basis: basis) is :fits(entry)
      and is_workable(after, today, basis, schedule) {
    suits_link(after, today, basis, Link { ..need, to: entry.step.id }, schedule)
  }
}

// A renewal that's slow can trade two conflicts for one that's worse, and that's no help. A figure
// that isn't exact may be hiding such a one.
pub fn is_progress(now: Impasse, left: Impasse) -> Bool {
  left.conflicts.size < now.conflicts.size and left.is_exact and left.miss <= now.miss
}

// The harm that must never happen is that a renewal is said to help, and leaves a conflict that's
// worse than the plan's figure was, whether or not that one would be listed.
pub proof fn help_does_no_harm(
  plan: Plan,
  renewal: Renewal,
  today: Day,
  basis: Basis,
  conflict: Conflict,
) {
  require conflict.belongs_to(renewed(plan, renewal), today, basis)
  claim if solve(plan, today, basis: basis) is :impossible(now)
      and prospect(plan, renewal, today, basis: basis) is :misses(left)
      and is_progress(now, left) {
    -conflict.chain.most <= now.miss
  }
}
