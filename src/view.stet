// What the screen shows, and what each key does.
import extra/term_ui as ui
import ./lines
import ./prose { Prose }

pub fn show(text: Prose) {
  wrapped = lines.wrap(text)
  ui.scroll_list("text", wrapped.size, index => {
    line = wrapped[index]
    ui.label("{"{index + 1}".pad_start(4)}  {text.words[line.start..line.end].join(" ")}")
  })

  if ui.is_pressed(:char('q'), help: "quit") { ui.quit() }
  ui.key_help()
}
