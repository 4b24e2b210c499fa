// A slow and plain judge of small shapes, which calls none of the program's code and shares none of
// its methods. It walks each ring from one grid point to the next, counts grid points for areas,
// and traces the ground's borders to count its pieces.
import math { tau }
import ./geometry { Point }
import ./shapes { Shape }

pub type Judgment =
  | open
  | tangled  // edges cross or overlap, or a ring touches itself
  | empty
  | mislabeled
  | cut_apart
  | accepted(is_sound: Bool, twice_area: Int)

data Step { from: Point, to: Point }

pub fn judge(shape: Shape) -> Judgment {
  if shape.rings.any(ring => ring.points.first() != ring.points.last()) { return :open }

  walks = shape.rings.map(ring => without_retracing(walk(ring.points)))
  if is_tangled(walks) { return :tangled }
  if walks.all(steps => steps.is_empty()) { return :empty }

  var borders = List<Step>(), shell_count = 0, twice_area = 0, is_sound = true
  for index, steps in walks {
    ring = shape.rings[index]
    if steps.is_empty() {
      is_sound = false
      continue
    }

    is_shell = walks.count(other => other != steps and has_middle(other, steps[0])) % 2 == 0
    if ring.label is some(label) and (label is :shell) != is_shell { return :mislabeled }

    is_backward = is_counterclockwise(steps) != is_shell
    has_repeat = steps_of(ring.points).any(edge => edge.from == edge.to)
    if is_backward or has_repeat or steps != walk(ring.points) { is_sound = false }
    borders.append(if is_backward { steps.map(step => backward(step)) } else { steps })
    shell_count += if is_shell { 1 } else { 0 }
    twice_area += if is_shell { twice_area_by_pick(steps) } else { -twice_area_by_pick(steps) }
  }

  if piece_count(borders) != shell_count { :cut_apart } else { :accepted(is_sound, twice_area) }
}

// Whether the shape's rings, as they're written, enclose the spot (x / scale, y / scale).
pub fn encloses(shape: Shape, x: Int, y: Int, scale: Int) -> Bool {
  shape.rings.count(ring => is_inside(steps_of(ring.points), x, y, scale)) % 2 == 1
}

fn steps_of(points: [Point]) -> List<Step> {
  List.filled_by(points.size - 1, at => Step { from: points[at], to: points[at + 1] })
}

fn backward(step: Step) -> Step { Step { from: step.to, to: step.from } }

// Splits each edge at the grid points that it passes.
fn walk(points: [Point]) -> List<Step> {
  var stops: List<Point> = [points[0]]
  for edge in steps_of(points) {
    (dx, dy) = (edge.to.x - edge.from.x, edge.to.y - edge.from.y)
    count = dx.abs().gcd(dy.abs())
    for k in 1..=count {
      stops.push(Point { x: edge.from.x + dx / count * k, y: edge.from.y + dy / count * k })
    }
  }

  steps_of(stops)
}

fn without_retracing(steps: [Step]) -> List<Step> {
  for at, step in steps {
    next = (at + 1) % steps.size
    if steps[next] == backward(step) {
      return without_retracing(if next == 0 { steps[1..at] } else { steps[..at] + steps[at + 2..] })
    }
  }

  steps
}

fn is_tangled(walks: [List<Step>]) -> Bool {
  all = walks.flat_map(steps => steps)
  for at, a in all {
    if all[..at].any(b => a == b or a == backward(b) or (straddles(a, b) and straddles(b, a))) {
      return true
    }
  }

  for at, steps in walks {
    if Set.of(steps.map(step => step.from)).size < steps.size { return true }
    if walks[..at].any(other => 0 < steps.count(step => has_middle(other, step)) < steps.size) {
      return true
    }
  }

  false
}

fn straddles(a: Step, b: Step) -> Bool {
  offset(a, b.from.x, b.from.y, 1) * offset(a, b.to.x, b.to.y, 1) < 0
}

fn offset(step: Step, x: Int, y: Int, scale: Int) -> Int {
  (step.to.x - step.from.x) * (y - step.from.y * scale)
    - (step.to.y - step.from.y) * (x - step.from.x * scale)
}

// Counts the steps that pass over the spot.
fn is_inside(steps: [Step], x: Int, y: Int, scale: Int) -> Bool {
  over = steps.count(step => {
    rightward = if step.from.x < step.to.x { step } else { backward(step) }
    rightward.from.x * scale <= x < rightward.to.x * scale and offset(rightward, x, y, scale) < 0
  })

  over % 2 == 1
}

fn has_middle(steps: [Step], step: Step) -> Bool {
  is_inside(steps, step.from.x + step.to.x, step.from.y + step.to.y, 2)
}

fn is_counterclockwise(steps: [Step]) -> Bool {
  steps.sum(step => (step.from.x - step.to.x) * (step.from.y + step.to.y)) > 0
}

// Pick's theorem gives the area from the numbers of grid points inside a ring and on it.
fn twice_area_by_pick(steps: [Step]) -> Int {
  reach = steps.map(step => max(step.from.x.abs(), step.from.y.abs())).max() else 0
  var inside = 0
  for x in -reach..=reach {
    for y in -reach..=reach {
      if is_inside(steps, x, y, 1) and not steps.any(step => step.from == Point { x, y }) {
        inside += 1
      }
    }
  }

  2 * inside + steps.size - 2
}

// Each step has the ground on its left. Keeping to the left traces one border of one piece, and
// each piece has just one border that runs counterclockwise.
fn piece_count(steps: [Step]) -> Int {
  var seen = Set<Step>(), count = 0
  for first in steps {
    var border = List<Step>(), step = first
    while seen.add(step) {
      border.push(step)
      onward = steps.filter(next => next.from == step.to)
      step =
        onward.min_by(next => clockwise_angle(backward(step), next)) else panic("rings are closed")
    }

    if is_counterclockwise(border) { count += 1 }
  }

  count
}

fn clockwise_angle(from: Step, to: Step) -> F64 {
  angle = heading(from) - heading(to)
  if angle < 0.0 { angle + tau } else { angle }
}

fn heading(step: Step) -> F64 {
  F64(step.to.y - step.from.y).atan2(F64(step.to.x - step.from.x))
}
