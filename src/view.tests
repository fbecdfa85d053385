test "the lines are numbered" {
  var session = ui.Session.new((80, 24))
  text = Prose.parse("A title\n\nThe first line")
  frame = session.render((edit provider) => with ui.View = edit provider { show(text) })
  expect frame.text().contains("1  A title") and frame.text().contains("2  The first line")
}
