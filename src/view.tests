// A Session runs the view with no terminal.

test "Q sends the runner" {
  var app = App.new(), session = ui.Session.new((40, 10))
  session.send_keys("q")
  frame = session.render((edit provider) => with ui.View = edit provider { show(edit app) })
  expect frame.text().contains("0 feet") and app.runner.goal == 1
}
