// The viewer's state, and what each key does to it.
import extra/tui { Editor, Event, Key }
import ./audit { Audit }
import ./comparison { Comparison }
import ./load { LeftOut }
import ./navigator { Navigator }
import ./page { Page }
import ./picture { Filter }
import ./prompt { Prompt }
import ./reader { Reader, Room }
import ./review { Change, Verdict }
import ./streak
import ./subject { Subject }

// A capital H, J, K or L moves this many times as far.
const long_step = 8

// The columns that text scrolls sideways at a key.
const side_step = 8

const needs_review = "Verdicts need --review FILE"

pub type App {
  pub readonly all: Comparison,
  pub readonly left_out: List<LeftOut>,
  pub readonly audit: Audit?,
  pub readonly navigator: Navigator,
  // While a passage is open it hides the plot, and a page hides both.
  pub readonly reader: Reader? = none,
  pub readonly page: Page? = none,
  pub readonly prompt: Prompt? = none,
}

pub fn App.new(
  take all: Comparison,
  take left_out: List<LeftOut> = [],
  take audit: Audit? = none,
) -> App {
  navigator = Navigator.new(all, Filter { verdicts: audit?.verdicts else Map() })
  App { all, left_out, audit, navigator }
}

pub fn App.resize_plot(edit self, columns: Size, rows: Size) {
  @navigator.resize(@all, columns, rows)
}

// How far a key moves, across and down.
table direction(key: Key) -> (Int, Int)? {
  :left or :char('h')  => (-1, 0)
  :right or :char('l') => (1, 0)
  :up or :char('k')    => (0, -1)
  :down or :char('j')  => (0, 1)
  :char('H')           => (-long_step, 0)
  :char('L')           => (long_step, 0)
  :char('K')           => (0, -long_step)
  :char('J')           => (0, long_step)
  else                 => none
}

pub fn App.is_typing(self) -> Bool { @prompt is some(:note(..) | :refusal(_)) }

// Returns false if the event isn't one that it uses.
pub fn App.handle(edit self, event: Event, room: Room) -> Bool {
  // With a review, all from an `m` to the next Enter or Esc is typing, which can only change a
  // note.
  spec was_typing = (old self).is_typing()
  claim if event is :key(:char('m'), :plain) and old @audit is not none { @is_typing() }
  claim if was_typing and event is not :key(:enter | :escape, :plain) { @is_typing() }
  claim before Audit.record(_, change) { not was_typing or change is :set_note(..) }

  if edit @prompt is some(:note(about, editor)) {
    match event {
      :key(:enter, :plain) => @keep_note(copy about, editor.text(), room)
      :key(:escape, :plain) => @prompt = none
      else => return prompt.type_into(edit editor, event)
    }
  } else if @prompt is some(:refusal(_)) {
    if event is not :key(:enter | :escape, :plain) { return false }
    @prompt = none
  } else {
    :key(key, :plain) = event else return false

    // Any key dismisses a notice or a question, and only a question uses that key up.
    dismissed = @prompt.take()
    if key is :char('m') {
      @prompt = @note_prompt(was_asking: dismissed is some(:question(..)))
    } else if take dismissed is some(:question(listed, verdict)) {
      if key is :char('y') { @record(:mark_unreviewed(listed, verdict), room) }
    } else {
      @press(key, room)
    }
  }

  true
}

fn App.press(edit self, key: Key, room: Room) {
  match key {
    _ if @page is not none => @press_on_page(key, room.rows)
    :char('?') => @page = page.help()
    :char('s') => @page = page.left_out(@left_out)
    :char('c' | 'x' | 'u') => @press_to_review(key, room)
    _ if @reader is not none => @press_in_reader(key, room)
    else => @press_on_plot(key, room)
  }
}

fn App.press_on_page(edit self, key: Key, page_rows: Size) {
  edit shown = @page else return
  if scrolling(key, page_rows) is some((across, down)) { return shown.scroll(across, down) }
  if key is :escape | :backspace | :enter | :char('?' | 's' | 'r') { @page = none }
}

fn App.press_on_plot(edit self, key: Key, room: Room) {
  if direction(key) is some((across, down)) { return @navigator.move(@all, across, down) }
  match key {
    :enter => if not @navigator.go_in(@all) { @open_selected(room) }
    :char(' ') => @open_selected(room)
    :escape | :backspace => @navigator.go_out(@all)
    :char('+') | :char('=') => @navigator.zoom_in(@all)
    :char('-') => @navigator.zoom_out(@all)
    :char('0') | :home => @navigator.show(@all, streak.whole_plot(@all))
    :char('n') => @navigator.step(@all, true)
    :char('p') => @navigator.step(@all, false)
    :char('b') => @navigator.toggle_boilerplate(@all)
    :char('v' | 'C' | 'X') => @press_to_review(key, room)
    else => {}
  }
}

fn App.open_selected(edit self, room: Room) {
  @reader = Reader.open(@all, @navigator.selected else return, room)
}

fn App.press_in_reader(edit self, key: Key, room: Room) {
  edit open = @reader else return
  if scrolling(key, room.rows) is some((across, down)) { return open.scroll(across, down) }
  match key {
    :tab | :char(']') => open.step_match(1, room)
    :char('[') => open.step_match(-1, room)
    :char('r') => @page = page.renaming(open.evidence.renamings(open.current()))
    :escape | :backspace => @reader = none
    :char('n') | :char('p') => {
      @press_on_plot(key, room)
      @open_selected(room)
    }
    else => {}
  }
}

fn App.press_to_review(edit self, key: Key, room: Room) {
  audit = @audit else return @say(needs_review)
  match (key, @navigator.selected.map(number => audit.sightings[number])) {
    (:char('v'), _) => @navigator.toggle_reviewed(@all)
    (:char('C'), _) => @prompt = question(audit, @navigator.picture.passages, :copied)
    (:char('X'), _) => @prompt = question(audit, @navigator.picture.passages, :cleared)
    (:char('c'), some(seen)) => @record(:mark(seen, :copied), room)
    (:char('x'), some(seen)) => @record(:mark(seen, :cleared), room)
    (:char('u'), some(seen)) => @record(:remove(seen.subject), room)
    else => @say("No passage is selected")
  }
}

fn question(audit: Audit, listed: [Size], verdict: Verdict) -> Prompt {
  unreviewed = audit.unreviewed(listed).map(number => audit.sightings[number])
  if unreviewed.is_empty() { return :notice("No listed passage is unreviewed") }
  :question(unreviewed, verdict)
}

// What `m` leads to. She may type her note without looking up, so with a review, whatever this
// returns has to take her keys.
fn App.note_prompt(self, was_asking: Bool) -> Prompt? {
  audit = @audit else return if @page is none { :notice(needs_review) } else { none }
  if was_asking { return :refusal("Nothing was marked. Press Enter or Esc") }
  if @page is not none {
    return :refusal("No note here. Press Enter or Esc, then Esc to go back")
  }

  number = @navigator.selected else return :refusal("No passage is selected. Press Enter or Esc")
  about = audit.sightings[number].subject
  entry = audit.saved.entries.get(about)
    else return :refusal("A note needs a verdict. Press Enter or Esc, then c or x")

  :note(about, Editor.with_text(entry.note, []))
}

fn App.keep_note(edit self, about: Subject, note: Str, room: Room) {
  @prompt = none
  @record(:set_note(about, note), room)
  if @audit?.saved.verdict_on(about) is none { @say("Not saved: the verdict has been removed") }
}

fn App.record(edit self, change: Change, room: Room) {
  edit audit = @audit else panic("only a review can be changed")
  audit.record(change) catch problem { return @say("Not saved: {problem.reason()}") }

  before = @navigator.selected
  @navigator.set_verdicts(@all, audit.verdicts)
  if @reader is not none and @navigator.selected != before {
    @reader = none
    @open_selected(room)
  }
}

fn App.say(edit self, text: Str) { @prompt = :notice(text) }

// How far a key scrolls text, in columns and rows.
fn scrolling(key: Key, page_rows: Size) -> (Int, Int)? {
  match key {
    :page_up => (0, -page_rows)
    :page_down | :char(' ') => (0, page_rows)
    else => direction(key).map(((across, down)) => (across * side_step, down))
  }
}
