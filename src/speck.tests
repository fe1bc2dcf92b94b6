const word = Cell { column: 30, row: 9 }

fn resting_on(cell: Cell, kind: Kind) -> Speck {
  Speck { ..Speck.new(kind), position: center(cell) }
}

fn Speck.after(self, ticks: Int) -> Speck {
  var later = self
  for _ in 0..ticks { later = later.drifted() }
  later
}

// Returns how many columns a speck ends up from the word, after a look at the left margin.
fn flung_by_glance(kind: Kind, ticks_in_margin: Int) -> Int {
  margin = word.glanced_to(:left)
  flung = resting_on(word, kind).tugged(word, margin).after(ticks_in_margin).tugged(margin, word)
  (flung.after(200).position.x - center(word).x) / cell_width
}

test "a speck lags behind the eye, and then overshoots it" {
  next = Cell { ..word, column: 36 }
  speck = resting_on(word, :blot).tugged(word, next)
  expect center(word).x < speck.after(2).position.x < center(next).x
  expect speck.after(20).position.x > center(next).x
}

// Returns the blot's velocity after the eye moves from `word` to `to`. The blot is at rest, this
// many columns and rows from its home beside `to`.
fn push(to: Cell, columns: Int = 0, rows: Int = 0) -> (Int, Int) {
  place = Cell { column: to.column + 1 + columns, row: to.row + rows }
  velocity = resting_on(place, :blot).tugged(word, to).velocity
  (velocity.x, velocity.y)
}

test "a push is as hard across as down, and harder for a glance" {
  // Four columns are as long as two rows. The blot follows by 115%, with a drag of 13%.
  expect push(Cell { column: 34, row: 9 }) == (598, 0)
  expect push(Cell { column: 30, row: 7 }) == (0, -598)

  // A glance adds 25%.
  expect push(word.glanced_to(:left)) == (-5278, 0)
  expect push(word.glanced_to(:bottom)) == (0, 3276)
}

test "a push draws a speck 60% of the way home, but no more than 80% of the movement" {
  next = Cell { column: 34, row: 9 }
  expect push(next, columns: -2, rows: 1) == (598 + 156, -156)
  expect push(next, columns: 40, rows: -20) == (598 - 416, 416)
}

test "drag brings a speck to rest, and then it only sinks" {
  kind = each(Kind.all)
  settled =
    Speck.new(kind).tugged(Cell { column: 1, row: 0 }, Cell { column: 70, row: 18 }).after(200)
  expect settled.velocity == Point { x: 0, y: 0 }
  expect settled.after(50).position
    == Point { ..settled.position, y: settled.position.y + 50 * kind.sink }
}

test "a sharp glance flings a speck farther than its own shape reaches" {
  kind = each(Kind.all)
  expect beads(kind).all(((x, _, radius)) => flung_by_glance(kind, 1) * 10 + x + radius < 0)
}

test "a lingering look drags the speck back onto the word" {
  expect flung_by_glance(:blot, 25).abs() <= 2
}

test "reading on draws back a speck that has sunk out of sight" {
  var speck = resting_on(word, each(Kind.all)).after(1500), gaze = word
  expect speck.position.y > field.rows * cell_height
  for step in 0..30 {
    next = Cell { ..word, column: 30 + 6 * (step % 2) }
    speck = speck.tugged(gaze, next).after(10)
    gaze = next
  }

  expect (speck.position.y / cell_height - word.row).abs() <= 3
}

fn picture(speck: Speck) -> List<Text> {
  [8, 9, 10].map(row => {
    List
      .filled_by(9, at => if speck.covers(Cell { column: 26 + at, row }) { "#" } else { "." })
      .join("")
  })
}

test "a speck covers the cells under its beads, and a ring has a hole" {
  expect picture(resting_on(word, :blot)) == ["...#####.", ".#######.", ".#####..."]
  expect picture(resting_on(word, :ring)) == ["..#####..", "###...###", "..#####.."]
}

test "every shape fits well within the distance that's searched" {
  for (x, y, radius) in beads(each(Kind.all)) {
    expect (max(x.abs(), y.abs()) + radius + 20) * cell_width / 10 <= max_extent
  }
}
