// The steps and links of a plan that a conflict runs through.
import ./chain { Limit }
import ./plan { Day, Link, Plan, StepId }
import ./requirements { Basis, is_stated, is_stated_by_link }
import ./schedule { Conflict }

pub data Blame {
  steps: List<StepId> = [],
  links: List<Link> = [],
  // The links that are in the conflict for their maximum age, and not for their wait.
  stale_links: List<Link> = [],
}

pub fn blame_for(plan: Plan, conflict: Conflict) -> Blame {
  claim never panics

  limits = conflict.chain.limits
  Blame {
    steps: limits.filter_map(limit => plan.steps.get(limit.from)?.id),
    links: limits.filter_map(limit => link_behind(plan, limit)),
    stale_links: limits
      .filter(limit => limit.cause == :max_age)
      .filter_map(limit => link_behind(plan, limit)),
  }
}

// The steps and links that are blamed are those of the conflict, and no others.
pub proof fn blame_is_exact(plan: Plan, today: Day, basis: Basis, conflict: Conflict) {
  require conflict.belongs_to(plan, today, basis)

  spec blame = blame_for(plan, conflict)
  spec limits = conflict.chain.limits
  claim every i, step in plan.steps {
    blame.steps.has(step.id) == any limit in limits { limit.from == i or limit.to == i }
  }

  claim every link in plan.links {
    blame.links.has(link)
      == any limit in limits { is_stated_by_link(plan, today, basis, link, limit) }
  }

  claim every link in plan.links {
    blame.stale_links.has(link) == any limit in limits {
      limit.cause == :max_age and is_stated_by_link(plan, today, basis, link, limit)
    }
  }

  prove every limit in limits {
    every link in plan.links {
      (link_behind(plan, limit) == link) == is_stated_by_link(plan, today, basis, link, limit)
    }
  } by {
    link_is_found(plan, today, basis, limit, link)
  }
}

proof fn link_is_found(plan: Plan, today: Day, basis: Basis, limit: Limit, link: Link) {
  require is_stated(plan, today, basis, limit) and plan.links.has(link)
  claim (link_behind(plan, limit) == link) == is_stated_by_link(plan, today, basis, link, limit)
}

// Whether the conflict counts the days from some step's pin to its recorded ready date, or to
// today, so that correcting that pin would change it. A wait and an age that both count from that
// date cancel out. A marked step's pin also decides how much of its range is still to come.
pub fn rests_on_a_pin(plan: Plan, today: Day, basis: Basis, conflict: Conflict) -> Bool {
  limits = conflict.chain.limits
  limits.any(into => {
    step = plan.steps.get(into.to) else return false
    has_wait = into.cause == :wait
    has_age = limits.any(out => out.from == into.to and out.cause == :max_age)
    if basis == :safe and step.is_waiting and step.quote().has_range() {
      return has_wait or has_age
    }

    (step.ready is not none or step.days_past(today, :expected) > 0) and has_wait != has_age
  })
}

// A wait's limit runs against its link's direction.
fn link_behind(plan: Plan, limit: Limit) -> Link? {
  (from, to) = ((try plan.steps.get(limit.from)).id, (try plan.steps.get(limit.to)).id)
  if limit.cause == :wait { plan.link(to, from) } else { plan.link(from, to) }
}
