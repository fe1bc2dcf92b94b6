// A Session runs the view with no terminal.

test "the page is shown inside its margins" {
  var session = ui.Session.new((80, 24))
  shown = Page.at("one two", 0) else panic("there are words")
  frame = session.render((edit provider) => with ui.View = edit provider { show(shown) })
  expect frame.text().lines()[3] == "          one two"
}
