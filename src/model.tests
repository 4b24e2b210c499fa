// A slow and plain judge of small shapes, which calls none of the program's code and shares none of
// its methods. It walks each ring from one grid point to the next, counts grid points for areas,
// and traces the ground's borders to count its pieces.
import math { tau }
import ./geometry { Point }
import ./shapes { Shape }

pub type Judgment =
  | open
  | tangled  // edges cross or overlap, or a ring touches itself
  | empty
  | mislabeled
  | cut_apart
  | accepted(is_sound: Bool, twice_area: Int)

pub data Step { from: Point, to: Point }

pub fn judge(shape: Shape) -> Judgment {
  if shape.rings.any(ring => is_open(ring.points)) { return :open }

  walks = shape.rings.map(ring => without_retracing(walk(ring.points)))
  if is_tangled(walks) { return :tangled }
  if walks.all(steps => steps.is_empty()) { return :empty }

  var borders = List<Step>(), shell_count = 0, twice_area = 0, is_sound = true
  for index, steps in walks {
    ring = shape.rings[index]
    if steps.is_empty() {
      is_sound = false
      continue
    }

    is_shell = walks.count(other => other != steps and has_middle(other, steps[0])) % 2 == 0
    if ring.label is some(label) and (label is :shell) != is_shell { return :mislabeled }
    if has_wrong_owner(shape, walks, index) { return :mislabeled }

    is_backward = is_counterclockwise(steps) != is_shell
    has_repeat = steps_of(ring.points).any(edge => edge.from == edge.to)
    if is_backward or has_repeat or steps != walk(ring.points) { is_sound = false }
    borders.append(if is_backward { steps.map(step => backward(step)) } else { steps })
    shell_count += if is_shell { 1 } else { 0 }
    twice_area += if is_shell { twice_area_by_pick(steps) } else { -twice_area_by_pick(steps) }
  }

  if piece_count(borders) != shell_count { :cut_apart } else { :accepted(is_sound, twice_area) }
}

// Whether the shape's rings, as they're written, enclose the spot (x / scale, y / scale).
pub fn encloses(shape: Shape, x: Int, y: Int, scale: Int) -> Bool {
  shape.rings.count(ring => is_inside(steps_of(ring.points), x, y, scale)) % 2 == 1
}

// Lists every fault that the shape has, each as a `finding`, in sorted order.
pub fn findings(shape: Shape) -> List<Text> {
  var found = List<Text>()
  for index, ring in shape.rings { found.append(written_findings(index, ring.points)) }

  walks = shape.rings.map(ring => bare_walk(ring.points))
  found.append(step_findings(walks) + pass_findings(walks))
  judgment = judge(shape)
  if judgment is :open | :tangled { return found.sorted() }

  for index in 0..shape.rings.size { found.append(label_findings(shape, walks, index)) }
  if judgment is :mislabeled { return found.sorted() }

  if walks.all(steps => steps.is_empty()) { found.push(finding("no ring encloses any ground", [])) }
  for index in 0..shape.rings.size { found.append(direction_findings(walks, index)) }
  (found + pinch_findings(walks)).sorted()
}

// A fault in the report's words, and what it should name. A fault in a ring as it's written names
// corners. Any other names the steps at its spot, since there's more than one fair way to divide a
// ring into edges once its spikes are gone.
pub fn finding(words: Str, named: [Text]) -> Text { "{words}: {named.sorted().join(", ")}" }

pub fn corners_name(ring: Int, from: Int, to: Int) -> Text { "ring {ring + 1} corners {from}-{to}" }

pub fn step_name(ring: Int, step: Step) -> Text { "ring {ring + 1} ({step.from}) to ({step.to})" }

pub fn overlap_words(step: Step) -> Text {
  ends = [step.from, step.to].sorted()
  "edges overlap from ({ends[0]}) to ({ends[1]})"
}

// Says what each ring of an accepted shape is, in the report's words.
pub fn ring_descriptions(shape: Shape) -> List<Text> {
  walks = shape.rings.map(ring => bare_walk(ring.points))
  List.filled_by(walks.size, ring => {
    if walks[ring].is_empty() { return "collapsed" }

    role = if is_hole(walks, ring) { "hole" } else { "shell" }
    inside = if parent_of(walks, ring) is some(parent) { " in ring {parent + 1}" } else { "" }
    "{role}{inside}, area {half(twice_area_by_pick(walks[ring]))}"
  })
}

// Returns the shell around each hole, and none for each other ring.
pub fn shells_around(shape: Shape) -> List<Int?> {
  walks = shape.rings.map(ring => bare_walk(ring.points))
  List.filled_by(walks.size, ring => {
    if walks[ring].is_empty() or not is_hole(walks, ring) { none } else { parent_of(walks, ring) }
  })
}

pub fn half(twice: Int) -> Text { "{F64(twice) / 2.0}" }

// A ring with only one corner listed never comes back to its start.
fn is_open(points: [Point]) -> Bool { points.size == 1 or points.first() != points.last() }

// A ring that's open or has collapsed has no steps.
fn bare_walk(points: [Point]) -> List<Step> {
  if is_open(points) { [] } else { without_retracing(walk(points)) }
}

fn written_findings(ring: Int, points: [Point]) -> List<Text> {
  (first, last) = (points[0], points[points.size - 1])
  if points.size == 1 {
    return [finding("open ring at ({first})", [corners_name(ring, 1, 1)])]
  }

  if first != last {
    named = Set.of([1, points.size - 1]).map(corner => corners_name(ring, corner, corner + 1))
    return [finding("open ring from ({last}) to ({first})", named)]
  }

  if bare_walk(points).is_empty() {
    return [finding("collapsed ring at ({first})", [corners_name(ring, 1, 2)])]
  }

  var found = List<Text>(), moves = List<(Step, Step, Text)>()
  for at, edge in steps_of(points) {
    name = corners_name(ring, at + 1, at + 2)
    steps = walk([edge.from, edge.to])
    if steps.is_empty() {
      found.push(finding("repeated corner at ({edge.from})", [name]))
    } else {
      moves.push((steps[0], steps[steps.size - 1], name))
    }
  }

  for at, (_, last_step, name) in moves {
    (next_step, _, next_name) = moves[(at + 1) % moves.size]
    if next_step == backward(last_step) {
      found.push(finding("spike at ({last_step.to})", [name, next_name]))
    }
  }

  found
}

// A ring's arrival at a grid point, and its next step.
data Visit { ring: Int, arrives: Step, leaves: Step }

fn visits_of(walks: [List<Step>]) -> List<Visit> {
  var visits = List<Visit>()
  for ring, steps in walks {
    for at, arrives in steps {
      visits.push(Visit { ring, arrives, leaves: steps[(at + 1) % steps.size] })
    }
  }

  visits
}

fn Visit.names(self) -> List<Text> { [step_name(@ring, @arrives), step_name(@ring, @leaves)] }

fn crossing_title(a: Visit, b: Visit) -> Str {
  if a.ring == b.ring { "self-crossing" } else { "rings cross" }
}

// Overlaps, a step at a time, and crossings between grid points.
fn step_findings(walks: [List<Step>]) -> List<Text> {
  var found = List<Text>()
  visits = visits_of(walks)
  for at, first in visits {
    for second in visits[..at] {
      (a, b) = (first.leaves, second.leaves)
      words = if a == b or a == backward(b) {
        overlap_words(a)
      } else if straddles(a, b) and straddles(b, a) {
        "{crossing_title(first, second)} at ({crossing_text(a, b)})"
      } else {
        continue
      }

      found.push(finding(words, [step_name(first.ring, a), step_name(second.ring, b)]))
    }
  }

  found
}

// Solves the two lines' equations by Cramer's rule.
fn crossing_text(first: Step, second: Step) -> Text {
  (a, b, c) = line_equation(first)
  (d, e, f) = line_equation(second)
  "{fraction(c * e - b * f, a * e - b * d)} {fraction(a * f - c * d, a * e - b * d)}"
}

// Returns a, b and c such that a x + b y = c along the step.
fn line_equation(step: Step) -> (Int, Int, Int) {
  (a, b) = (step.to.y - step.from.y, step.from.x - step.to.x)
  (a, b, a * step.from.x + b * step.from.y)
}

pub fn fraction(top: Int, bottom: Int) -> Text {
  common = top.abs().gcd(bottom.abs()) * bottom.sign()
  if bottom == common { "{top / common}" } else { "{top / common}/{bottom / common}" }
}

// Crossings and self-touches at grid points. Two visits that share a step only overlap.
fn pass_findings(walks: [List<Step>]) -> List<Text> {
  var found = List<Text>()
  visits = visits_of(walks)
  for at, a in visits {
    for b in visits[..at] {
      if a.leaves.from != b.leaves.from { continue }

      (back, others) = (backward(a.arrives), [backward(b.arrives), b.leaves])
      if others.has(back) or others.has(a.leaves) { continue }

      opening = clockwise_angle(back, a.leaves)
      if others.count(step => clockwise_angle(back, step) < opening) == 1 {
        found.push(finding("{crossing_title(a, b)} at ({back.from})", a.names() + b.names()))
      } else if a.ring == b.ring {
        found.push(finding("ring touches itself at ({back.from})", a.names() + b.names()))
      }
    }
  }

  found
}

// Returns the rings that are around this one.
fn rings_around(walks: [List<Step>], ring: Int) -> List<Int> {
  List
    .filled_by(walks.size, other => Int(other))
    .filter(other => other != ring and has_middle(walks[other], walks[ring][0]))
}

fn parent_of(walks: [List<Step>], ring: Int) -> Int? {
  rings_around(walks, ring).max_by(other => rings_around(walks, other).size)
}

fn is_hole(walks: [List<Step>], ring: Int) -> Bool { rings_around(walks, ring).size % 2 == 1 }

fn leftmost_corner(steps: [Step]) -> Point {
  steps.map(step => step.from).min_by(point => (point.x, point.y)) else panic("it has steps")
}

// The lower of the two steps at the leftmost corner.
fn first_step(steps: [Step]) -> Step {
  corner = leftmost_corner(steps)
  steps
      .filter(step => step.from == corner or step.to == corner)
      .min_by(step => heading(if step.from == corner { step } else { backward(step) }))
    else panic("a corner has steps")
}

// A polygon's shell is its first ring. Whether this is a later one, directly in another's shell.
fn has_wrong_owner(shape: Shape, walks: [List<Step>], ring: Int) -> Bool {
  if shape.rings[ring].origin.unit is not :polygon { return false }
  polygons = shape.rings.map(each => each.origin.number)
  own_shell = polygons.find(polygons[ring])
  parent = parent_of(walks, ring) else return false
  own_shell != ring and own_shell != parent and polygons.find(polygons[parent]) == parent
}

// The nearest label on the way out decides, and each ring before it turns the answer around.
fn counts_as_shell(shape: Shape, walks: [List<Step>], ring: Int?) -> Bool {
  index = ring else return false
  if shape.rings[index].label is some(label) { return label is :shell }
  not counts_as_shell(shape, walks, parent_of(walks, index))
}

fn label_findings(shape: Shape, walks: [List<Step>], ring: Int) -> List<Text> {
  steps = walks[ring]
  if steps.is_empty() { return [] }

  around = parent_of(walks, ring)
  is_in_shell = counts_as_shell(shape, walks, around)
  title = match shape.rings[ring].label {
    some(:hole) if not is_in_shell or has_wrong_owner(shape, walks, ring) => "stray hole"
    some(:shell) if is_in_shell => "shell inside a shell"
    else => return []
  }

  var named: List<Text> = [step_name(ring, first_step(steps))]
  if around is some(parent) { named.push(step_name(parent, first_step(walks[parent]))) }
  [finding("{title} at ({leftmost_corner(steps)})", named)]
}

fn direction_findings(walks: [List<Step>], ring: Int) -> List<Text> {
  steps = walks[ring]
  if steps.is_empty() { return [] }

  named = [step_name(ring, first_step(steps))]
  if is_counterclockwise(steps) != is_hole(walks, ring) { return [] }
  [finding("wrong direction at ({leftmost_corner(steps)})", named)]
}

// A ring fences ground off at a point if it arrives there along one piece's border, and leaves
// along another's.
fn pinch_findings(walks: [List<Step>]) -> List<Text> {
  var with_ground_on_left = List<Step>()
  for ring, steps in walks {
    is_backward = not steps.is_empty() and is_counterclockwise(steps) == is_hole(walks, ring)
    with_ground_on_left.append(if is_backward { steps.map(step => backward(step)) } else { steps })
  }

  var border_of = Map<Step, Int>()
  for index, border in trace_borders(with_ground_on_left) {
    for step in border {
      border_of[step] = index
      border_of[backward(step)] = index
    }
  }

  var fences = Map<(Point, Int?), List<Text>>()
  for visit in visits_of(walks) {
    if border_of.get(visit.arrives) == border_of.get(visit.leaves) { continue }
    shell: Int? = if is_hole(walks, visit.ring) { parent_of(walks, visit.ring) } else { visit.ring }
    fences.get_or_insert((visit.leaves.from, shell), []).append(visit.names())
  }

  fences.map((key, named) => finding("holes cut the shape apart at ({key.0})", named))
}

fn steps_of(points: [Point]) -> List<Step> {
  List.filled_by(points.size - 1, at => Step { from: points[at], to: points[at + 1] })
}

fn backward(step: Step) -> Step { Step { from: step.to, to: step.from } }

// Splits each edge at the grid points that it passes.
pub fn walk(points: [Point]) -> List<Step> {
  var stops: List<Point> = [points[0]]
  for edge in steps_of(points) {
    (dx, dy) = (edge.to.x - edge.from.x, edge.to.y - edge.from.y)
    count = dx.abs().gcd(dy.abs())
    for k in 1..=count {
      stops.push(Point { x: edge.from.x + dx / count * k, y: edge.from.y + dy / count * k })
    }
  }

  steps_of(stops)
}

pub fn without_retracing(steps: [Step]) -> List<Step> {
  for at, step in steps {
    next = (at + 1) % steps.size
    if steps[next] == backward(step) {
      return without_retracing(if next == 0 { steps[1..at] } else { steps[..at] + steps[at + 2..] })
    }
  }

  steps
}

fn is_tangled(walks: [List<Step>]) -> Bool {
  all = walks.flat_map(steps => steps)
  for at, a in all {
    if all[..at].any(b => a == b or a == backward(b) or (straddles(a, b) and straddles(b, a))) {
      return true
    }
  }

  for at, steps in walks {
    if Set.of(steps.map(step => step.from)).size < steps.size { return true }
    if walks[..at].any(other => 0 < steps.count(step => has_middle(other, step)) < steps.size) {
      return true
    }
  }

  false
}

fn straddles(a: Step, b: Step) -> Bool {
  offset(a, b.from.x, b.from.y, 1) * offset(a, b.to.x, b.to.y, 1) < 0
}

pub fn offset(step: Step, x: Int, y: Int, scale: Int) -> Int {
  (step.to.x - step.from.x) * (y - step.from.y * scale)
    - (step.to.y - step.from.y) * (x - step.from.x * scale)
}

// Counts the steps that pass over the spot.
fn is_inside(steps: [Step], x: Int, y: Int, scale: Int) -> Bool {
  over = steps.count(step => {
    rightward = if step.from.x < step.to.x { step } else { backward(step) }
    rightward.from.x * scale <= x < rightward.to.x * scale and offset(rightward, x, y, scale) < 0
  })

  over % 2 == 1
}

fn has_middle(steps: [Step], step: Step) -> Bool {
  is_inside(steps, step.from.x + step.to.x, step.from.y + step.to.y, 2)
}

fn is_counterclockwise(steps: [Step]) -> Bool {
  steps.sum(step => (step.from.x - step.to.x) * (step.from.y + step.to.y)) > 0
}

// Pick's theorem gives the area from the numbers of grid points inside a ring and on it.
fn twice_area_by_pick(steps: [Step]) -> Int {
  reach = steps.map(step => max(step.from.x.abs(), step.from.y.abs())).max() else 0
  var inside = 0
  for x in -reach..=reach {
    for y in -reach..=reach {
      if is_inside(steps, x, y, 1) and not steps.any(step => step.from == Point { x, y }) {
        inside += 1
      }
    }
  }

  2 * inside + steps.size - 2
}

// Each piece has just one border that runs counterclockwise.
fn piece_count(steps: [Step]) -> Int {
  trace_borders(steps).count(border => is_counterclockwise(border))
}

// Each step has the ground on its left. Keeping to the left traces one border of one piece.
fn trace_borders(steps: [Step]) -> List<List<Step>> {
  var seen = Set<Step>(), borders = List<List<Step>>()
  for first in steps {
    var border = List<Step>(), step = first
    while seen.add(step) {
      border.push(step)
      onward = steps.filter(next => next.from == step.to)
      step =
        onward.min_by(next => clockwise_angle(backward(step), next)) else panic("rings are closed")
    }

    if not border.is_empty() { borders.push(border) }
  }

  borders
}

fn clockwise_angle(from: Step, to: Step) -> F64 {
  angle = heading(from) - heading(to)
  if angle < 0.0 { angle + tau } else { angle }
}

fn heading(step: Step) -> F64 {
  F64(step.to.y - step.from.y).atan2(F64(step.to.x - step.from.x))
}
