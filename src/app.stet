// The state of the screen, and what each key does to it.
import extra/tui { Key }
import ./apparatus { Entry }
import ./caret { Motion }
import ./editor { Editor }

const lines_per_page = 10

pub type App {
  pub readonly editor: Editor,
  pub readonly entries: Frozen<List<Entry>>,
  // The highlighted one of the alternatives at the caret.
  pub readonly selected: Size = 0,
  pub readonly has_quit: Bool = false,
}

type Command = move(Motion) | select_next | quit

table command_for(key: Key) -> Command? {
  :left or :char('h')  => :move(:left)
  :right or :char('l') => :move(:right)
  :up or :char('k')    => :move(:lines(-1))
  :down or :char('j')  => :move(:lines(1))
  :page_up             => :move(:lines(-lines_per_page))
  :page_down           => :move(:lines(lines_per_page))
  :home                => :move(:line_start)
  :end                 => :move(:line_end)
  :char('g')           => :move(:text_start)
  :char('G')           => :move(:text_end)
  :char('n')           => :move(:next_note)
  :char('N')           => :move(:previous_note)
  :tab                 => :select_next
  :char('q')           => :quit
  else                 => none
}

pub fn App.new(take editor: Editor) -> App {
  entries = Frozen.of(apparatus.entries(editor.edition))
  App { editor, entries }
}

// Returns false if the key means nothing.
pub fn App.press(edit self, key: Key) -> Bool {
  command = command_for(key) else return false
  match command {
    :move(motion) => {
      @editor.move(motion)
      @selected = 0
    }
    :select_next => @selected = (@selected + 1) % @editor.alternatives().groups.size
    :quit => @has_quit = true
  }

  true
}
