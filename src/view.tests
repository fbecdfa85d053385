// A Session runs the view with no terminal.
import ./editor { Editor }
import ./samples

fn pamphlet() -> App {
  text = "Of Bread\n\nThe poore want bread and the rich want nothing at all"
  App(Editor(samples.edition(text, [
    text,
    "Of Bread The poor want cheap bread and the rich want nothing",
    "Of Bread The poor want bread [missing]",
  ])))
}

fn render(edit app: App, keys: Str, size: (Int, Int) = (80, 24)) -> tui.Frame {
  var session = ui.Session.new(size)
  session.send_keys(keys)
  session.render((edit provider) => with ui.View = edit provider { show(edit app) })
}

fn screen_after(keys: Str) -> Text {
  var app = pamphlet()
  render(edit app, keys).text()
}

test "the text has numbered lines, with marks for additions and missing pages" {
  expect screen_after("").contains("1  Of Bread")
  expect screen_after("").contains("2░ The poore want ^ bread and the rich")
}

test "the alternatives and the notes follow the caret" {
  screen = screen_after("n")
  expect screen.contains("1  A    poore  in the text") and screen.contains("2  B C  poor ")
  expect screen.contains("2  poore ] poor (B,C)") and screen.contains("4 notes on this line")
}

test "an omission and a missing page look different" {
  screen = screen_after("nnn")
  expect screen.contains("2  B  omitted") and screen.contains("3  C  missing")
  expect screen.contains("at all ] om. (B) | [missing] (C)")
}

test "the caret and the selected reading are highlighted" {
  var app = pamphlet()
  highlighted = ui.highlighted_text(render(edit app, "n\t"))
  expect highlighted.lines()[0] == "poore" and highlighted.contains("B C")
}

test "the caret stays in view on a narrow screen, and in a long text" {
  text = "{samples.prose_words(500, 1).join(" ")} Finis"
  var app = App(Editor(samples.edition(text, [text])))
  expect ui.highlighted_text(render(edit app, "G", (20, 14))).contains("Finis")
}
