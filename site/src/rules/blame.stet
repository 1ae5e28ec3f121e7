// The steps and links of a plan that a conflict runs through.
import ./chain { Limit }
import ./plan { Link, Plan, StepId }
import ./schedule { Conflict }

pub data Blame {
  steps: List<StepId> = [],
  links: List<Link> = [],
  // The links that are in the conflict for their maximum age, and not for their wait.
  stale_links: List<Link> = [],
}

pub fn blame_for(plan: Plan, conflict: Conflict) -> Blame {
  limits = conflict.chain.limits
  Blame {
    steps: limits.filter_map(limit => plan.steps.get(limit.from)?.id),
    links: limits.filter_map(limit => link_behind(plan, limit)),
    stale_links: limits
      .filter(limit => limit.cause == :max_age)
      .filter_map(limit => link_behind(plan, limit)),
  }
}

// A wait's limit runs against its link's direction.
fn link_behind(plan: Plan, limit: Limit) -> Link? {
  (from, to) = ((try plan.steps.get(limit.from)).id, (try plan.steps.get(limit.to)).id)
  if limit.cause == :wait { plan.link(to, from) } else { plan.link(from, to) }
}
