// What the expediter has drawn: her steps, and the waits and ages that she has wired between them.
import format { Flat }
import json { Json }
import time

pub const max_steps = 80
pub const max_days = 3650

// A count of whole calendar days from January 1, 1970. Dates are kept to the years 2000 to 2199, so
// that a year that's half typed isn't taken for a real one.
pub type Day = Int where 10_957 <= it <= 84_005
pub type Days = Int where 0 <= it <= max_days
pub type Name = Text where 1 <= it.size <= 240
pub type StepId = Int where 1 <= it <= 1_000_000_000
pub type Coordinate = Int where -100_000 <= it <= 100_000

pub table Kind | label: Str | verb: Str | done: Str {
  document     | "Document" | "Order"   | "Ordered"
  filing       | "Filing"   | "File"    | "Filed"
  event        | "Event"    | "Start"   | "Started"
}

// The days that an office says a step takes. `quickest` and `slowest` are the ends of its range,
// where none means the same as `takes`.
pub data Quote { takes: Days = 0, quickest: Days? = none, slowest: Days? = none }
  where disorder_of(quickest, takes, slowest) is none

pub type Disorder = quickest_is_more | slowest_is_less

// Why these counts can't be a Quote. It's none if they can.
pub fn disorder_of(quickest: Days?, takes: Days, slowest: Days?) -> Disorder? {
  claim (result is none) == ((quickest else takes) <= takes <= (slowest else takes))

  if (quickest else takes) > takes { return :quickest_is_more }
  if (slowest else takes) < takes { :slowest_is_less } else { none }
}

pub type Pace = quickest | expected | slowest

pub fn Quote.at(self, pace: Pace) -> Days {
  match pace {
    :quickest => @quickest else @takes
    :expected => @takes
    :slowest => @slowest else @takes
  }
}

pub fn Quote.has_range(self) -> Bool { @at(:quickest) < @at(:slowest) }

// A step's date is the day that it's ordered, filed or begun, and its quote counts from then.
pub data Details {
  name: Name,
  kind: Kind = :document,
  // Saved plans and files have the three counts among these fields, which is what Flat does.
  quote: Flat<Quote> = Flat(Quote {}),
  not_before: Day? = none,
  deadline: Day? = none,  // The last day on which it may be ready.
}

// A short way to write the quote in a Details.
pub fn quoted(takes: Days, quickest: Days? = none, slowest: Days? = none) -> Flat<Quote> {
  Flat(Quote { takes, quickest, slowest })
}

// The top left corner of a step's card.
pub data Spot { x: Coordinate, y: Coordinate }

// `pin` and `ready` are its real dates: the step's own, and the day that it was recorded as ready.
pub data Step {
  key id: StepId,
  details: Details,
  spot: Spot,
  pin: Day? = none,
  ready: Day? = none,
  is_waiting: Bool = false,  // She has marked it "Still waiting".
} where go_together(pin, ready) and (not is_waiting or (pin is not none and ready is none))

// An earlier version of the page refuses a file with a field that it doesn't know.
pub Step is Json { omits_defaults = true }

// Only a pinned step has a recorded ready date, and that's within `max_days` after the pin.
pub fn go_together(pin: Day?, ready: Day?) -> Bool {
  last = ready else return true
  pin is some(first) and first <= last <= first + max_days
}

// Both numbers count from the day that `from` is ready to the date of `to`.
pub data Link { from: StepId, to: StepId, wait: Days = 0, max_age: Days? = none }

pub type Plan {
  pub readonly name: Name,
  pub readonly steps: List<Step> = [],
  pub readonly links: List<Link> = [],
} where steps.size <= max_steps
  claim every later in 0..@steps.size {
    every earlier in 0..later { @steps[earlier].id != @steps[later].id }
  }
  // allow(slow-guard): There are at most 80 steps.
  claim every link in @links {
    link.from != link.to and has_id(@steps, link.from) and has_id(@steps, link.to)
  }
  // allow(slow-guard): A list that's longer than the pairs of steps soon repeats one.
  claim every later in 0..@links.size {
    every earlier in 0..later {
      not @links[earlier].joins(@links[later].from, @links[later].to)
    }
  }
  // Real dates never move. Only their setters change them, and only removing a step loses its own.
  claim every method except [set_pin, set_ready, remove_step] {
    keeps_real_dates(old @steps, @steps)
  }

pub Plan is Json

pub spec fn keeps_real_dates(before: [Step], after: [Step]) -> Bool {
  before.size <= after.size and every i, step in before {
    after[i].id == step.id and after[i].pin == step.pin and after[i].ready == step.ready
  }
}

fn has_id(steps: [Step], id: StepId) -> Bool { steps.any(step => step.id == id) }

pub fn Link.joins(self, from: StepId, to: StepId) -> Bool { @from == from and @to == to }

pub fn Step.quote(self) -> Quote { @details.quote.value }

// The days from the step's date until it's ready, which are the quote's unless that's been
// recorded, or she has already waited for longer.
pub fn Step.turnaround(self, today: Day, pace: Pace = :expected) -> Int {
  days = @quote().at(pace)
  pin = @pin else return days
  if @ready is some(ready) { return ready - pin }
  if @is_waiting { max(days, today - pin) } else { days }
}

// How long ago a step that she's still waiting for should have come, at this pace. Otherwise
// it's 0.
pub fn Step.days_past(self, today: Day, pace: Pace) -> Int {
  if @is_waiting { @turnaround(today, pace: pace) - @quote().at(pace) } else { 0 }
}

// It's only known once the step is pinned, and if the link has a maximum age.
pub fn Step.last_good_day(self, link: Link, today: Day) -> Int? {
  (try @pin) + @turnaround(today) + (try link.max_age)
}

pub fn Plan.new(name: Name) -> Plan { Plan { name } }

pub fn Plan.position_of(self, id: StepId) -> Size? { @steps.find_where(step => step.id == id) }

pub fn Plan.step(self, id: StepId) -> read Step? { @steps.first_where(step => step.id == id) }

pub fn Plan.link(self, from: StepId, to: StepId) -> Link? {
  @links.first_where(link => link.joins(from, to))
}

// The links by which other steps need this one with a maximum age.
pub fn Plan.expiring_uses(self, id: StepId) -> List<Link> {
  @links.filter(link => link.from == id and link.max_age is not none)
}

// The links by which this step needs others with a maximum age.
pub fn Plan.expiring_needs(self, id: StepId) -> List<Link> {
  @links.filter(link => link.to == id and link.max_age is not none)
}

// The last day on which a pinned step is still good for all its uses.
pub fn Plan.good_through(self, step: Step, today: Day) -> Int? {
  claim every link in @links {
    if link.from == step.id and step.pin is some(pin) and link.max_age is some(age) {
      expected = pin + step.details.quote.value.takes
      ready = step.ready else if step.is_waiting and expected < today { today } else { expected }
      result is some(day) and day <= ready + age
    }
  }

  claim if result is some(day) {
    any link in @links {
      link.from == step.id and step.last_good_day(link, today) == day
    }
  }

  @links
    .filter(link => link.from == step.id)
    .filter_map(link => step.last_good_day(link, today))
    .min()
}

pub fn Plan.is_full(self) -> Bool { @steps.size >= max_steps }

// Only a file that's been written by hand could use up the ids.
pub spec fn Plan.has_room(self) -> Bool {
  @steps.size < max_steps and every step in @steps { StepId.of(step.id + 1) is not none }
}

pub fn Plan.rename(edit self, name: Name) { @name = name }

// Returns the new step's id, or none if there's no room for it.
pub fn Plan.add_step(edit self, details: Details, spot: Spot) -> StepId? {
  claim (result is none) == not (old self).has_room()
  claim if result is none { identical(self, old self) }
  claim @links == old @links
  claim @steps
    == if result is some(id) { old @steps + [Step { id, details, spot }] } else { old @steps }

  if @is_full() { return none }
  id = try StepId.of((@steps.map(step => Int(step.id)).max() else 0) + 1)
  @steps.push(Step { id, details, spot })
  id
}

// Another tab may have removed a step, so the methods that take an id do nothing if it has gone.
pub fn Plan.set_details(edit self, id: StepId, details: Details) {
  claim @links == old @links and @steps.size == old @steps.size
  claim every i, step in old @steps {
    @steps[i] == if step.id == id { Step { ..step, details } } else { step }
  }

  @steps[@position_of(id) else return].details = details
}

pub fn Plan.move_step(edit self, id: StepId, spot: Spot) {
  claim @links == old @links and @steps.size == old @steps.size
  claim every i, step in old @steps {
    @steps[i] == if step.id == id { Step { ..step, spot } } else { step }
  }

  @steps[@position_of(id) else return].spot = spot
}

// Unpinning clears both dates and the mark. Otherwise the ready date stays, and a pin that doesn't
// go with it is refused.
pub fn Plan.set_pin(edit self, id: StepId, pin: Day?) {
  claim @links == old @links and @steps.size == old @steps.size
  claim every i, step in old @steps {
    @steps[i]
      == if step.id == id and pin is none {
        Step { ..step, pin: none, ready: none, is_waiting: false }
      } else if step.id == id and go_together(pin, step.ready) {
        Step { ..step, pin }
      } else {
        step
      }
  }

  edit step = @steps[@position_of(id) else return]
  if pin is none { step = Step { ..step, ready: none, is_waiting: false } }
  if go_together(pin, step.ready) { step.pin = pin }
}

// A date that doesn't go with the step's pin is refused, and one that does ends the waiting.
pub fn Plan.set_ready(edit self, id: StepId, ready: Day?) {
  claim @links == old @links and @steps.size == old @steps.size
  claim every i, step in old @steps {
    @steps[i]
      == if step.id == id and go_together(step.pin, ready) {
        Step { ..step, ready, is_waiting: step.is_waiting and ready is none }
      } else {
        step
      }
  }

  edit step = @steps[@position_of(id) else return]
  if not go_together(step.pin, ready) { return }
  if ready is not none { step.is_waiting = false }
  step.ready = ready
}

// Only a pinned step with no recorded ready date can be marked.
pub fn Plan.set_waiting(edit self, id: StepId, is_waiting: Bool) {
  claim @links == old @links and @steps.size == old @steps.size
  claim every i, step in old @steps {
    @steps[i]
      == if step.id == id and step.pin is not none and step.ready is none {
        Step { ..step, is_waiting }
      } else {
        step
      }
  }

  edit step = @steps[@position_of(id) else return]
  if step.pin is not none and step.ready is none { step.is_waiting = is_waiting }
}

pub fn Plan.remove_step(edit self, id: StepId) {
  claim @steps == (old @steps).filter(step => step.id != id)
  claim @links == (old @links).filter(link => link.from != id and link.to != id)

  @links.retain(link => link.from != id and link.to != id)
  @steps.retain(step => step.id != id)
}

// Adds a link, or replaces the one between the same two steps.
pub fn Plan.wire(edit self, link: Link) {
  spec can_join =
    link.from != link.to and has_id(old @steps, link.from) and has_id(old @steps, link.to)
  claim @steps == old @steps and if not can_join { @links == old @links }
  claim if can_join {
    every other: Link {
      @links.has(other)
        == if other.joins(link.from, link.to) { other == link } else { (old @links).has(other) }
    }
  }

  if link.from == link.to or not has_id(@steps, link.from) or not has_id(@steps, link.to) { return }

  match @links.find_where(other => other.joins(link.from, link.to)) {
    some(position) => @links[position] = link
    none => @links.push(link)
  }
}

pub fn Plan.unwire(edit self, from: StepId, to: StepId) {
  claim @steps == old @steps
  claim every link: Link {
    @links.has(link) == ((old @links).has(link) and not link.joins(from, to))
  }

  @links.retain(link => not link.joins(from, to))
}

// It's none for a blank, and for a date outside the years 2000 to 2199.
pub fn day_of(date: time.Date?) -> Day? { Day.of((try date).day_number()) }

pub fn date_of(day: Int?) -> time.Date? { time.Date.from_day_number(try day) }
