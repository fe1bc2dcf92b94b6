const word = Cell { column: 30, row: 9 }

fn resting_on(cell: Cell, kind: Kind) -> Speck {
  Speck { ..Speck.new(kind), position: center(cell) }
}

fn Speck.after(self, ticks: Int) -> Speck {
  var later = self
  for _ in 0..ticks { later = later.drifted() }
  later
}

// Returns how many columns a speck ends up from the word, after a look at the left margin.
fn flung_by_glance(kind: Kind, ticks_in_margin: Int) -> Int {
  margin = word.glanced_to(:left)
  flung = resting_on(word, kind).tugged(word, margin).after(ticks_in_margin).tugged(margin, word)
  (flung.after(200).position.x - center(word).x) / cell_width
}

test "a speck lags behind the eye, and then overshoots it" {
  next = Cell { ..word, column: 36 }
  speck = resting_on(word, :blot).tugged(word, next)
  expect center(word).x < speck.after(2).position.x < center(next).x
  expect speck.after(20).position.x > center(next).x
}

// Returns the blot's velocity after the eye moves from `word` to `to`. The blot is at rest, this
// many columns and rows from its home beside `to`.
fn push(to: Cell, columns: Int = 0, rows: Int = 0) -> (Int, Int) {
  place = Cell { column: to.column + 1 + columns, row: to.row + rows }
  velocity = resting_on(place, :blot).tugged(word, to).velocity
  (velocity.x, velocity.y)
}

test "a push is as hard across as down, and harder for a glance" {
  // Four columns are as long as two rows. The blot follows by 115%, with a drag of 13%.
  expect push(Cell { column: 34, row: 9 }) == (598, 0)
  expect push(Cell { column: 30, row: 7 }) == (0, -598)

  // A glance adds 25%.
  expect push(word.glanced_to(:left)) == (-5278, 0)
  expect push(word.glanced_to(:bottom)) == (0, 3276)
}

test "a push draws a speck 60% of the way home, but no more than 80% of the movement" {
  next = Cell { column: 34, row: 9 }
  expect push(next, columns: -2, rows: 1) == (598 + 156, -156)
  expect push(next, columns: 40, rows: -20) == (598 - 416, 416)
}

test "drag brings a speck to rest, and then it only sinks" {
  kind = each(Kind.all)
  settled =
    Speck.new(kind).tugged(Cell { column: 1, row: 0 }, Cell { column: 70, row: 18 }).after(200)
  expect settled.velocity == Point { x: 0, y: 0 }
  expect settled.after(50).position
    == Point { ..settled.position, y: settled.position.y + 50 * kind.sink }
}

test "a sharp glance flings a speck farther than its own shape reaches" {
  kind = each(Kind.all)
  expect beads(kind).all(((x, _, radius)) => flung_by_glance(kind, 1) * 10 + x + radius < 0)
}

test "a lingering look drags the speck back onto the word" {
  expect flung_by_glance(:blot, 25).abs() <= 2
}

test "reading on draws back a speck that has sunk out of sight" {
  var speck = resting_on(word, each(Kind.all)).after(1500), gaze = word
  expect speck.position.y > field.rows * cell_height
  for step in 0..30 {
    next = Cell { ..word, column: 30 + 6 * (step % 2) }
    speck = speck.tugged(gaze, next).after(10)
    gaze = next
  }

  expect (speck.position.y / cell_height - word.row).abs() <= 3
}

fn picture(speck: Speck) -> List<Text> {
  [8, 9, 10].map(row => {
    List
      .filled_by(9, at => if speck.covers(Cell { column: 26 + at, row }) { "#" } else { "." })
      .join("")
  })
}

test "a speck covers the cells under its beads, and a ring has a hole" {
  expect picture(resting_on(word, :blot)) == ["...#####.", ".#######.", ".#####..."]
  expect picture(resting_on(word, :ring)) == ["..#####..", "###...###", "..#####.."]
}

// A speck that's centered on the `o` covers each `#`. It covers the `o` too, unless it's hollow.
table drawing(kind: Kind) -> [Str] {
  :blot   => ["..#####", "###o###", "#####.."]
  :thread => [".........#.", "#####o#####", ".#........."]
  :comma  => ["###.", "#o#.", ".###", ".#.."]
  :ring   => ["..#####..", "###.o.###", "..#####.."]
  :twins  => [".#.....", "###o.##", ".....#."]
  :cobweb => ["###..###", "...#o#..", "....##.#", ".......#"]
}

// Whether a speck's drawing covers the cell that's this many columns and rows from its center.
fn is_in_drawing(kind: Kind, across: Int, down: Int) -> Bool {
  lines = drawing(kind)
  middle = lines[1].find('o') else panic("the center is in the second line")
  mark = lines.get(1 + down)?.get(middle + across)
  mark == '#' or (mark == 'o' and kind is not :ring | :twins)
}

test "each speck covers just the cells of its own shape, wherever it is and however it's moving" {
  kind = each(Kind.all)
  place = each(word, Cell { column: 0, row: 0 }, Cell { column: 71, row: 18 })
  speed = each(0, 5000, -5000)
  speck = Speck { ..resting_on(place, kind), velocity: Point { x: speed, y: speed } }
  for row in 0..field.rows {
    for column in 0..field.columns {
      expect speck.covers(Cell { column, row })
        == is_in_drawing(kind, column - place.column, row - place.row)
    }
  }
}

// Returns how many places a speck covers, on a grid of tenths of a column, and the sums of their
// distances across and down from its center.
fn area_and_balance(kind: Kind) -> (Int, Int, Int) {
  var area = 0, across = 0, down = 0
  for y in -80..=80 {
    for x in -80..=80 {
      position = Point { x: center(word).x - 100 * x, y: center(word).y - 100 * y }
      if (Speck { ..Speck.new(kind), position }).covers(word) {
        (area, across, down) = (area + 1, across + x, down + y)
      }
    }
  }

  (area, across, down)
}

// A speck is seldom centered on a cell, so a bead that's moved or resized too little to show in a
// drawing still holds up other words. These numbers pin the shapes between the cells.
test area_and_balance {
  :blot   => (2940, -892, 970)
  :thread => (2593, 2571, -872)
  :comma  => (1916, 3130, 11641)
  :ring   => (3900, 0, 0)
  :twins  => (1402, -2462, 114)
  :cobweb => (2748, 1251, 1674)
}

test "every shape fits well within the distance that's searched" {
  for (x, y, radius) in beads(each(Kind.all)) {
    expect (max(x.abs(), y.abs()) + radius + 20) * cell_width / 10 <= max_extent
  }
}
