// Draws the working text in its numbered lines, with the caret's line in the middle.
import unicode
import extra/tui { Frame, Style }
import ./caret
import ./edition { Edition }
import ./editor { Editor }
import ./lists

const margin = 7
const gap_mark = "░"

pub const disputed_style = Style { color: :yellow, underline: true }
pub const accidental_style = Style { color: :yellow, dim: true }
pub const editors_style = Style { color: :magenta, underline: true, italic: true }
pub const muted_style = Style { dim: true }

fn style_at(edition: Edition, slot: Size) -> Style {
  note = edition.note_covering(slot) else return Style {}
  if note.is_editors {
    editors_style
  } else if lists.has_entry(edition, note, :wording) {
    disputed_style
  } else if note.is_disputed(edition.text.words) {
    accidental_style
  } else {
    Style {}
  }
}

// Returns the index of the line in each row, or none for the blank row before a paragraph.
fn visible_rows(edition: Edition, caret_line: Size, height: Size) -> List<Size?> {
  var rows = List<Size?>(), caret_row = 0
  for index in max(caret_line - height, 0)..min(caret_line + height + 1, edition.lines.size) {
    if index > 0 and edition.text.breaks[edition.lines[index].start] { rows.push(none) }
    if index == caret_line { caret_row = rows.size }
    rows.push(index)
  }

  top = max(min(caret_row - height / 2, rows.size - height), 0)
  copy rows[top..].first_items(height)
}

fn draw_margin(edit frame: Frame, row: Size, edition: Edition, index: Size) {
  line = edition.lines[index]
  has_gap = edition.losses.any(loss => loss.start / 2 < line.end and line.start < loss.end / 2)
  number = "{index + 1}".pad_start(margin - 2)
  frame.put(0, row, "{number}{if has_gap { gap_mark } else { " " }} ", muted_style)
}

pub fn draw(edit frame: Frame, editor: Editor) {
  edition = editor.edition
  passage = editor.alternatives()

  // On a narrow screen, the text slides left to keep the caret in view.
  current = caret.stop_at(edition, editor.caret)
  overhang = margin + current.column + unicode.display_width(current.shown) - frame.columns
  shift = overhang.clamp(0, current.column)

  // A note can have thousands of words to compare, so its style is worked out once.
  var styles = Map<Size?, Style>()
  for row, line in visible_rows(edition, edition.line_of(editor.caret), frame.rows) {
    index = line else continue
    for stop in caret.stops(edition, index) {
      note_start = edition.note_covering(stop.slot)?.start
      style = Style {
        ..styles.get_or_insert_by(note_start, () => style_at(edition, stop.slot)),
        bold: passage.start <= stop.slot < passage.end,
        reverse: stop.slot == editor.caret,
      }

      frame.put(margin + stop.column - shift, row, stop.shown, style)
    }

    draw_margin(edit frame, row, edition, index)
  }
}
