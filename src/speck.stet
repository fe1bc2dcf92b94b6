// A speck, its shape and how it moves. Only `drifted` and `tugged` change one.
import ./field { Cell }

// Positions are finer than cells, and a cell is twice as tall as it's wide.
const cell_width = 1000
const cell_height = 2 * cell_width

pub data Point { x: Int, y: Int }

fn center(cell: Cell) -> Point {
  Point { x: cell.column * cell_width, y: cell.row * cell_height }
}

// - `drag` is the percentage of its velocity that a speck loses in a tick.
// - `follow` is how far it slides, as a percentage of the eye's movement. Over 100, it overshoots.
// - `sink` is how far it falls in a tick.
// - `home` is where it tends to gather, in columns and rows from the gaze.
// - `start` is its column in the top margin, where it begins a page.
pub table Kind | drag: Int | follow: Int | sink: Int | home: (Int, Int) | start: Int {
  blot         | 13        | 115         | 24        | (1, 0)           | 20
  thread       | 9         | 110         | 20        | (6, -1)          | 36
  comma        | 18        | 105         | 35        | (-5, -1)         | 8
  ring         | 11        | 120         | 26        | (11, 0)          | 52
  twins        | 7         | 100         | 22        | (-9, 0)          | 64
  cobweb       | 15        | 115         | 30        | (2, -3)          | 44
}

// A shape is a cluster of round beads. Each is (x, y, radius), in tenths of a column.
table beads(kind: Kind) -> [(Int, Int, Int)] {
  :blot   => [(0, 0, 26), (18, -8, 17), (-24, 12, 13)]
  :thread => [(-42, 8, 12), (-26, -2, 11), (-9, -7, 11), (8, 4, 11), (25, 5, 11), (41, -8, 13)]
  :comma  => [(0, -4, 19), (10, 16, 12), (-2, 30, 10)]
  :ring   => [(-30, 0, 13), (-14, -21, 14), (14, -21, 14), (30, 0, 13), (14, 21, 14), (-14, 21, 14)]
  :twins  => [(-20, -6, 15), (22, 8, 13)]
  :cobweb => [(0, 0, 16), (-20, -12, 11), (-36, -22, 10), (20, -14, 11), (8, 22, 11), (28, 30, 10)]
}

// No part of a speck or its haze is farther than this from its position.
const max_extent = 8 * cell_width

pub type Speck {
  pub readonly kind: Kind,
  pub readonly position: Point,
  pub readonly velocity: Point,
}

pub fn Speck.new(kind: Kind) -> Speck {
  // It starts at rest in the top margin.
  claim result.kind == kind and result.position.y == 0 and result.velocity == Point { x: 0, y: 0 }

  Speck {
    kind,
    position: center(Cell { column: kind.start, row: 0 }),
    velocity: Point { x: 0, y: 0 },
  }
}

// Returns the speck one tick later.
pub fn Speck.drifted(self) -> Speck {
  claim result.kind == @kind
  claim result.position.x == @position.x + @velocity.x
  claim result.position.y == @position.y + @velocity.y + @kind.sink and @kind.sink > 0

  // Its own drag takes the same share of its speed, whichever way it's going.
  claim result.velocity.x == after_drag(@velocity.x, @kind.drag)
  claim result.velocity.y == after_drag(@velocity.y, @kind.drag)

  // Left alone, a speck never speeds up or turns around.
  claim is_slowed(@velocity.x, result.velocity.x) and is_slowed(@velocity.y, result.velocity.y)

  // So it sinks out of the field in the end, and stays out.
  claim result.ticks_to_leave() <= max(@ticks_to_leave() - 1, 0)

  kept = 100 - @kind.drag
  Speck {
    kind: @kind,
    position: Point { x: @position.x + @velocity.x, y: @position.y + @velocity.y + @kind.sink },
    velocity: Point { x: @velocity.x * kept / 100, y: @velocity.y * kept / 100 },
  }
}

// The speed that's lost is rounded up, so a speck does come to rest.
spec fn after_drag(velocity: Int, drag: Int) -> Int {
  lost = (velocity.abs() * drag + 99) / 100
  if velocity > 0 { velocity - lost } else { velocity + lost }
}

spec fn is_slowed(before: Int, after: Int) -> Bool {
  if before > 0 {
    0 <= after < before
  } else if before < 0 {
    before < after <= 0
  } else {
    after == 0
  }
}

// If the eye stays still, the speck is below the field after at most this many ticks. It sinks by
// at least 1 in each, and drag stops it from rising by more than 100 times its speed.
pub spec fn Speck.ticks_to_leave(self) -> Int {
  max(field.rows * cell_height + max_extent - @position.y + 100 * max(-@velocity.y, 0), 0)
}

// An eye movement draws a speck this percentage of the way to its home, but no farther than
// `max_pull` percent of the movement's own length.
const pull = 60
const max_pull = 80

// A glance at the margin is sharper than a step between words, and adds this to `follow`.
const glance_fling = 25

// Returns the speck just after the eye has moved. It's sent the way that the eye went, and also
// toward its home near the new gaze.
//
// That second part is why a glance has to be quick. Looking out to the margin throws the speck
// after the gaze. If the eye is back before the speck has gone far, there's little to draw it home,
// and it sails on. An eye that lingers drags it all the way back.
pub fn Speck.tugged(self, from: Cell, to: Cell) -> Speck {
  // A speck lags: it never jumps with the eye. And an eye that stays still does nothing to it.
  claim result.kind == @kind and result.position == @position
  claim if from == to { result == self }

  // Along the way that the eye mostly went, the push is after the eye. And no push is out of
  // proportion to the movement, however far away the speck is.
  spec across = (to.column - from.column) * cell_width
  spec down = (to.row - from.row) * cell_height
  spec length = max(across.abs(), down.abs())
  claim is_fair_push(result.velocity.x - @velocity.x, across, length, @kind.drag)
  claim is_fair_push(result.velocity.y - @velocity.y, down, length, @kind.drag)

  (start, end) = (center(from), center(to))
  movement = Point { x: end.x - start.x, y: end.y - start.y }
  follow = @kind.follow + if to.is_in_margin() { glance_fling } else { 0 }
  home = center(Cell { column: to.column + @kind.home.0, row: to.row + @kind.home.1 })
  reach = max(movement.x.abs(), movement.y.abs()) * max_pull / 100
  slide = Point {
    x: movement.x * follow / 100 + pull_toward(home.x - @position.x, reach),
    y: movement.y * follow / 100 + pull_toward(home.y - @position.y, reach),
  }

  // This is just enough speed to finish the slide as drag brings the speck to rest.
  velocity = Point {
    x: @velocity.x + slide.x * @kind.drag / 100,
    y: @velocity.y + slide.y * @kind.drag / 100,
  }

  Speck { ..self, velocity }
}

// `push` and `movement` are along one axis, and `length` is the movement along its longer one.
// Drag lets a push carry a speck `push * 100 / drag`, which is at most 2.25 times that length.
spec fn is_fair_push(push: Int, movement: Int, length: Int, drag: Int) -> Bool {
  push.abs() * 100 * 100 <= length * drag * 225
    and if movement.abs() == length { push.sign() == movement.sign() }
}

fn pull_toward(offset: Int, reach: Int) -> Int { (offset * pull / 100).clamp(-reach, reach) }

// Returns how far a cell's center is outside the speck, in tenths of a column. That's 0 or less
// inside it, and none if the speck is nowhere near.
pub fn Speck.distance_to(self, cell: Cell) -> Int? {
  point = center(cell)
  (x, y) = (point.x - @position.x, point.y - @position.y)
  if x.abs() > max_extent or y.abs() > max_extent { return none }

  tenth = cell_width / 10
  beads(@kind)
    .map(((bead_x, bead_y, radius)) => {
      (across, down) = (x / tenth - bead_x, y / tenth - bead_y)
      (across * across + down * down).isqrt() - radius
    })
    .min()
}

pub fn Speck.covers(self, cell: Cell) -> Bool {
  claim if @ticks_to_leave() == 0 and cell.row < field.rows { not result }

  @distance_to(cell) is some(distance) and distance <= 0
}
