// The state of the screen, and what each key does to it.
import extra/tui { Key }
import ./apparatus { Apparatus }
import ./caret { Motion }
import ./editor { Editor, Placement, is_same_work }
import ./transcription { siglum }

const lines_per_page = 10

pub type Mode =
  | browsing
  | typing(Placement)
  | searching
  | choosing_line
  | choosing_base
  | viewing_readings
  | viewing_help
  | listing_pairs(Size)  // with the index of the highlighted one

// Whether the text and the pairs are on the disk. `failed` has the reason.
pub type Saving = saved | pending | failed(Text)

pub type App {
  pub readonly editor: Editor,
  pub readonly entries: Frozen<Apparatus>,
  // The highlighted one of the alternatives at the caret.
  pub readonly selected: Size = 0,
  pub readonly mode: Mode = :browsing,
  // What's in the prompt.
  pub typed: Text = "",
  // It's shown until the next key.
  pub message: Text = "",
  pub readonly saving: Saving = :saved,
  last_query: Text = "",
  pub readonly has_quit: Bool = false,
}
  // No key leaves the notes on the screen out of date.
  claim every method {
    if are_current(old @entries, old @editor) { are_current(@entries, @editor) }
  }

  // Nor does one change the text or the pairs and leave them shown as saved, or call unsaved work
  // saved.
  claim every method except [mark_saved] {
    if @saving is :saved {
      old @saving is :saved and is_same_work(@editor.edition, old @editor.edition)
    }
  }

spec fn are_current(entries: Frozen<Apparatus>, editor: Editor) -> Bool {
  entries.value == Apparatus(editor.edition)
}

type Command =
  | move(Motion)
  | select_next
  | adopt_selected
  | adopt(Size)
  | start_typing(Placement)
  | delete
  | toggle_paragraph
  | pair
  | list_pairs
  | undo
  | redo
  | search
  | choose_line
  | choose_base
  | view_readings
  | view_help
  | quit

table command_for(key: Key) -> Command? {
  :left or :char('h')   => :move(:left)
  :right or :char('l')  => :move(:right)
  :up or :char('k')     => :move(:lines(-1))
  :down or :char('j')   => :move(:lines(1))
  :page_up              => :move(:lines(-lines_per_page))
  :page_down            => :move(:lines(lines_per_page))
  :home                 => :move(:line_start)
  :end                  => :move(:line_end)
  :char('g')            => :move(:text_start)
  :char('G')            => :move(:text_end)
  :char('n')            => :move(:next_note)
  :char('N')            => :move(:previous_note)
  :char('w')            => :move(:next_wording)
  :char('W')            => :move(:previous_wording)
  :tab                  => :select_next
  :enter                => :adopt_selected
  :char('e')            => :start_typing(:instead)
  :char('i')            => :start_typing(:before)
  :char('a')            => :start_typing(:after)
  :delete or :char('d') => :delete
  :char('p')            => :toggle_paragraph
  :char('s')            => :pair
  :char('S')            => :list_pairs
  :char('u')            => :undo
  :char('r')            => :redo
  :char('/')            => :search
  :char(':')            => :choose_line
  :char('b')            => :choose_base
  :char('v')            => :view_readings
  :char('?')            => :view_help
  :char('q')            => :quit
  else                  => none
}

fn adoption_for(key: Key) -> Command? {
  if key is :char(digit) and digit is '1'..='9' { :adopt(Int(digit) - Int('1')) } else { none }
}

pub fn App.new(take editor: Editor) -> App {
  claim are_current(result.entries, result.editor)

  entries = Frozen.of(Apparatus(editor.edition))
  App { editor, entries }
}

pub fn App.mark_saved(edit self) { @saving = :saved }
pub fn App.mark_unsaved(edit self, reason: Str) { @saving = :failed(reason) }

// Brings the notes up to date after a change to the pairs, which leaves the readings as they were.
fn App.refresh_lists(edit self) {
  @entries = Frozen.of(Apparatus(@editor.edition))
  if @saving is :saved { @saving = :pending }
}

// Brings the notes up to date after a change that may be to the text.
fn App.refresh(edit self) {
  claim are_current(@entries, @editor)
  claim @saving is not :saved

  @refresh_lists()
  @selected = 0
}

fn App.adopt(edit self, index: Size) {
  match @editor.adopt(index) {
    :adopted => @refresh()
    :already_in_text => @message = "The text already has that reading."
    :is_missing => @message = "That page is missing, so it has no reading to adopt."
    :no_such_reading => @message = "There's no reading {index + 1} here."
  }
}

fn App.pair(edit self) {
  @message = match @editor.pair(@selected) {
    :paired(pairs) => {
      @refresh_lists()
      "Paired {pairs.map(pair => apparatus.pair_row(pair)).join(", ")}"
    }
    :is_missing => "That page is missing, so it has no spelling to pair."
    :is_fragment => "That's a fragment beside a gap, so it can't be paired."
    :is_omission => "That's an omission, so it has no spelling to pair."
    :is_addition => "That's an addition, so the text has no spelling to pair with it."
    :is_reordering => "The words only change places, so there's no spelling to pair."
    :already_in_text => "That reading agrees with the text. Choose another with Tab."
    :already_accidental => "That reading is already accidental."
  }
}

// The list moves by the same keys as the text.
fn App.press_in_pairs(edit self, key: Key, index: Size) -> Bool {
  count = @editor.edition.spellings.pairs.size
  if count == 0 { return false }
  wanted = match command_for(key) {
    some(:move(:lines(distance))) => index + distance
    some(:move(:line_start | :text_start)) => 0
    some(:move(:line_end | :text_end)) => count - 1
    some(:select_next) => (index + 1) % count
    some(:delete) => {
      @editor.remove_pair(index)
      @refresh_lists()
      index
    }
    else => return false
  }

  @mode = :listing_pairs(max(min(wanted, @editor.edition.spellings.pairs.size - 1), 0))
  true
}

fn App.enter(edit self, typed: Str, placement: Placement) {
  @editor.enter(typed, placement)
  @refresh()
}

fn App.search(edit self, query: Str) {
  @last_query = query
  if not @editor.find(query) { @message = "The text doesn't have “{query}”." }
}

fn App.go_to_line(edit self, typed: Str) {
  line_count = @editor.edition.lines.size
  if typed.trim().to_int() is some(number) and 1 <= number <= line_count {
    @editor.move(:text_start)
    @editor.move(:lines(number - 1))
  } else {
    @message = "The lines are numbered from 1 to {line_count}."
  }
}

fn App.change_base(edit self, typed: Str) {
  letters = List.filled_by(@editor.edition.witnesses.size, index => siglum(index))
  index = letters.find(typed.trim().upper_ascii()) else {
    @message = "No copy has that letter."
    return
  }

  witness = @editor.edition.witnesses[index]
  but_for_gaps = if witness.gaps.has(true) { ", except where it's missing" } else { "" }
  if @editor.change_base(index) {
    @refresh()

    // A long name mustn't push the way back off the screen.
    @message = "Changed the base (u undoes this) to {witness.name}{but_for_gaps}."
  } else {
    @message = "Nothing changes. The text already reads as {letters[index]} does{but_for_gaps}."
  }
}

// Returns false if the key means nothing, or is for the open prompt or dialog.
pub fn App.press(edit self, key: Key) -> Bool {
  if @mode is :listing_pairs(index) and key is not :escape { return @press_in_pairs(key, index) }
  if @mode is not :browsing {
    if key is :escape { @mode = :browsing }
    return key is :escape
  }

  command = adoption_for(key) else command_for(key) else return false
  @message.clear()
  match command {
    :move(motion) => {
      @editor.move(motion)
      @selected = 0
    }
    :select_next => @selected = (@selected + 1) % @editor.alternatives().groups.size
    :adopt_selected => @adopt(@selected)
    :adopt(index) => @adopt(index)
    :start_typing(placement) => {
      @mode = :typing(placement)
      @typed = if placement is :instead { @editor.word() } else { "" }
    }
    :delete => @enter("", :instead)
    :toggle_paragraph => {
      @editor.toggle_paragraph()
      @refresh()
    }
    :pair => @pair()
    :list_pairs => @mode = :listing_pairs(0)
    :undo => if @editor.undo() { @refresh() } else { @message = "There's nothing to undo." }
    :redo => if @editor.redo() { @refresh() } else { @message = "There's nothing to redo." }
    :search => (@mode, @typed) = (:searching, @last_query)
    :choose_line => (@mode, @typed) = (:choosing_line, "")
    :choose_base => (@mode, @typed) = (:choosing_base, "")
    :view_readings => @mode = :viewing_readings
    :view_help => @mode = :viewing_help
    :quit => @has_quit = true
  }

  true
}

// Acts on what was typed at the prompt, and closes it.
pub fn App.submit(edit self) {
  match @mode {
    :typing(placement) => @enter(@typed, placement)
    :searching => @search(@typed)
    :choosing_line => @go_to_line(@typed)
    :choosing_base => @change_base(@typed)
    :browsing | :viewing_readings | :viewing_help | :listing_pairs(_) => {}
  }

  @selected = 0
  @mode = :browsing
}
