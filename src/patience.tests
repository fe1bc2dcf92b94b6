import ./eye { Move }
import ./game { prose_game }
import ./testing/texts { essay }

// The proof would also hold if a speck's position overflowed, since a panic ends the game too.
test "a page can be finished after a long bout of wild glances" {
  var game = prose_game(essay, 6)
  game.start()
  (out, back) = each((Move.glance(:top), Move.glance(:bottom)), (:glance(:left), :forward))
  for _ in 0..2000 {
    game.move_eye(out)
    game.move_eye(back)
  }

  finish_page(edit game)
  expect game.total().words == game.reading.page.words.size
}

test "reading a book through gives each of its words, on the same pages as --page does" {
  var game = prose_game(essay), words = List<Text>(), ticks = 0
  loop {
    expect game.reading == prose_game(essay, game.page_number).reading
    finish_page(edit game)
    words.append(game.reading.page.words.map(word => word.text))
    ticks += game.reading.ticks
    if game.next_page is none { break }
    game.turn_page()
  }

  expect words.map(word => word[..]) == essay.words().list()
  expect game.total().words == words.size and game.total().ticks == ticks
}
