import ./page { Page }

// Returns the focus after these moves, on a page whose first word has been read.
fn gaze_after(moves: [Move]) -> (Int, Int) {
  text = "one two three\n\nseventeen six"
  var reading = Reading.new(Page.at(text, 0, :prose) else panic("there are words"), [])
  while reading.words_read == 0 { reading.tick() }
  for move in moves { reading.look_at(target(reading, move)) }
  (reading.gaze.column, reading.gaze.row)
}

expect gaze_after([]) == (11, 3)

test "forward and back go word by word, across lines, and stop at the ends" {
  expect gaze_after([:forward]) == (15, 3)
  expect gaze_after([:forward, :forward, :forward]) == (14, 5)
  expect gaze_after([:down, :back]) == (20, 3)
  expect gaze_after([:back]) == (11, 3)
  expect gaze_after([:down, :forward, :forward]) == (21, 5)
}

test "up and down go to the nearest word of the next line, if there is one" {
  expect gaze_after([:forward, :forward, :down]) == (21, 5)
  expect gaze_after([:down, :up]) == (15, 3)
  expect gaze_after([:up]) == (11, 3)
  expect gaze_after([:down, :down]) == (14, 5)
}

test "a glance goes straight to its margin" {
  expect gaze_after([:glance(:top)]) == (11, 0)
  expect gaze_after([:glance(:bottom)]) == (11, 18)
  expect gaze_after([:glance(:left)]) == (1, 3)
  expect gaze_after([:glance(:right), :glance(:top)]) == (70, 0)
}

test "any step from the margin returns to the word that's due" {
  expect gaze_after([:glance(each(Margin.all)), each(:forward, :back, :up, :down)]) == (15, 3)
}
