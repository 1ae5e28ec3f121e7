// Where cards and wires go on the board, in the board's own pixels.
import ./plan { Link, Spot, Step, StepId }

pub const card_width = 184.0
pub const card_height = 80.0

// A card may have a strip under it, for its safe window or its mark.
const strip_height = 20.0

const label_width = 84.0
const label_height = 40.0

// A wire tries these detours in turn, and takes the first that crosses the fewest cards.
const bends = [0.0, -50.0, 50.0, -100.0, 100.0, -160.0, 160.0, -240.0, 240.0]

// How far along its wire a label may sit, with the best place first.
const label_places = [0.5, 0.4, 0.6, 0.3, 0.7, 0.2, 0.8]

pub data Point { x: F64, y: F64 }
pub data Area { x: F64, y: F64, width: F64, height: F64 }

pub fn Area.has(self, point: Point) -> Bool {
  @x <= point.x <= @x + @width and @y <= point.y <= @y + @height
}

pub fn Area.overlaps(self, other: Area) -> Bool {
  @x < other.x + other.width
    and other.x < @x + @width
    and @y < other.y + other.height
    and other.y < @y + @height
}

pub fn Area.grown(self, margin: F64) -> Area {
  Area {
    x: @x - margin,
    y: @y - margin,
    width: @width + 2.0 * margin,
    height: @height + 2.0 * margin,
  }
}

pub fn card_at(spot: Spot) -> Area {
  Area { x: F64(spot.x), y: F64(spot.y), width: card_width, height: card_height }
}

pub fn label_at(middle: Point) -> Area {
  Area {
    x: middle.x - label_width / 2.0,
    y: middle.y - label_height / 2.0,
    width: label_width,
    height: label_height,
  }
}

// The smallest area that holds them all.
pub fn around(areas: [Area]) -> Area? {
  x = try areas.map(area => area.x).min()
  y = try areas.map(area => area.y).min()
  right = try areas.map(area => area.x + area.width).max()
  bottom = try areas.map(area => area.y + area.height).max()
  Area { x, y, width: right - x, height: bottom - y }
}

// A cubic Bézier curve that leaves and arrives heading right, and is pulled down by `bend`.
pub data Curve { start: Point, end: Point, bend: F64 = 0.0 }

fn Curve.handles(self) -> (Point, Point) {
  reach = ((@end.x - @start.x).abs() * 0.45).clamp(45.0, 170.0)
  (
    Point { x: @start.x + reach, y: @start.y + @bend },
    Point { x: @end.x - reach, y: @end.y + @bend },
  )
}

fn Curve.at(self, t: F64) -> Point {
  (first, second) = @handles()
  u = 1.0 - t
  (a, b, c, d) = (u * u * u, 3.0 * u * u * t, 3.0 * u * t * t, t * t * t)
  Point {
    x: a * @start.x + b * first.x + c * second.x + d * @end.x,
    y: a * @start.y + b * first.y + c * second.y + d * @end.y,
  }
}

pub fn Curve.path(self) -> Text {
  (first, second) = @handles()
  "M {pair(@start)} C {pair(first)} {pair(second)} {pair(@end)}"
}

fn pair(point: Point) -> Text { "{point.x.to_fixed(0)},{point.y.to_fixed(0)}" }

fn Curve.crossings(self, cards: [Area]) -> Int {
  var count = 0
  for i in 2..=22 {
    point = @at(F64(i) / 24.0)
    if cards.any(card => card.has(point)) { count += 1 }
  }

  count
}

pub data Wire { link: Link, curve: Curve, label: Point }

pub fn wires(steps: [Step], links: [Link], has_strips: Bool = false) -> List<Wire> {
  spots = Map.of(steps, step => (step.id, step.spot))
  height = card_height + if has_strips { strip_height } else { 0.0 }
  cards = steps.map(step => Area { ..card_at(step.spot), height }.grown(6.0))
  var taken = copy cards, routed = List<Wire>()
  for link in links {
    curve = clearest_curve(outlet(spots[link.from]), inlet(link, links, spots), cards)
    label = label_places.map(t => curve.at(t)).first_where(point => is_free(label_at(point), taken))
      else curve.at(0.5)
    taken.push(label_at(label))
    routed.push(Wire { link, curve, label })
  }

  routed
}

fn is_free(area: Area, taken: [Area]) -> Bool { not taken.any(other => other.overlaps(area)) }

pub fn outlet(spot: Spot) -> Point {
  Point { x: F64(spot.x) + card_width, y: F64(spot.y) + card_height / 2.0 }
}

// The wires into a card are spread down its left edge, in the order of the cards they come from.
fn inlet(link: Link, links: [Link], spots: Map<StepId, Spot>) -> Point {
  arriving = links.filter(other => other.to == link.to).sorted_by(other => spots[other.from].y)
  rank = arriving.find(link) else panic("a link arrives at its own step")
  spot = spots[link.to]
  Point { x: F64(spot.x), y: F64(spot.y) + card_height * F64(rank + 1) / F64(arriving.size + 1) }
}

fn clearest_curve(start: Point, end: Point, cards: [Area]) -> Curve {
  var best = Curve { start, end }, fewest = Int.max_value()
  for bend in bends {
    curve = Curve { start, end, bend }
    crossings = curve.crossings(cards)
    if crossings == 0 { return curve }
    if crossings < fewest { (best, fewest) = (curve, crossings) }
  }

  best
}
