// A renewal is a second copy of a document, which takes over where the first would have gone stale.
import ./agenda { Entry }
import ./placing { spot_before }
import ./plan { Day, Days, Details, Link, Name, Plan, StepId, keeps_pins }
import ./schedule { Impasse, solve }

pub data Renewal {
  original: StepId,
  // The steps that will rely on the renewal in place of the original.
  serves: List<StepId>,
  name: Name,
  takes: Days,
  // Some offices only renew what hasn't expired yet.
  is_extension: Bool = false,
}

// The renewal that's suggested for a link, which takes as long as the original did.
pub fn suggest(plan: Plan, link: Link) -> Renewal? {
  original = try plan.step(link.from)
  name = Name.of("{original.details.name} renewal") else "Renewal"
  Renewal { original: link.from, serves: [link.to], name, takes: original.details.takes }
}

// Returns the renewal's id. It's none if the plan is full, or nothing that it serves can go stale.
pub fn renew(edit plan: Plan, renewal: Renewal) -> StepId? {
  claim keeps_pins((old plan).steps, plan.steps)

  kind = (try plan.step(renewal.original)).details.kind
  links = plan.links.filter(link => link.from == renewal.original and renewal.serves.has(link.to))
  shortest_life = try links.filter_map(link => link.max_age).min()
  spot = spot_before(plan.steps, (try plan.step(links[0].to)).spot)
  id = try plan.add_step(Details { name: renewal.name, kind, takes: renewal.takes }, spot)

  // The renewal is held to the same waits and ages, so that no office's rule is dropped.
  for link in links {
    plan.unwire(link.from, link.to)
    plan.wire(Link { ..link, from: id })
  }

  max_age = if renewal.is_extension { some(shortest_life) } else { none }
  plan.wire(Link { from: renewal.original, to: id, max_age })
  id
}

pub type Prospect = fits(Entry) | misses(Impasse) | refused

// What would come of adding a renewal.
pub fn prospect(take plan: Plan, renewal: Renewal, today: Day) -> Prospect {
  id = renew(edit plan, renewal) else return :refused
  position = plan.position_of(id) else panic("the renewal was just added")
  match solve(plan, today) {
    :workable(windows) => :fits(Entry { step: plan.steps[position], window: windows[position] })
    :impossible(impasse) => :misses(impasse)
  }
}
