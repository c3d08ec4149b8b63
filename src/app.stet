// The viewer's state, and what each key does to it.
import extra/tui { Key }
import ./comparison { Comparison }
import ./navigator { Navigator }
import ./streak

// A capital H, J, K or L moves this many times as far.
const long_step = 8

pub type App { pub readonly all: Comparison, pub readonly navigator: Navigator }

pub fn App.new(take all: Comparison) -> App {
  navigator = Navigator.new(all)
  App { all, navigator }
}

pub fn App.resize_plot(edit self, columns: Size, rows: Size) {
  @navigator.resize(@all, columns, rows)
}

// How far a key moves, across and down.
table direction(key: Key) -> (Int, Int)? {
  :left or :char('h')  => (-1, 0)
  :right or :char('l') => (1, 0)
  :up or :char('k')    => (0, -1)
  :down or :char('j')  => (0, 1)
  :char('H')           => (-long_step, 0)
  :char('L')           => (long_step, 0)
  :char('K')           => (0, -long_step)
  :char('J')           => (0, long_step)
  else                 => none
}

pub fn App.press(edit self, key: Key) {
  if direction(key) is some((across, down)) { return @navigator.move(@all, across, down) }
  match key {
    :enter => _ = @navigator.go_in(@all)
    :escape | :backspace => @navigator.go_out(@all)
    :char('+') | :char('=') => @navigator.zoom_in(@all)
    :char('-') => @navigator.zoom_out(@all)
    :char('0') | :home => @navigator.show(@all, streak.whole_plot(@all))
    :char('n') => @navigator.step(@all, true)
    :char('p') => @navigator.step(@all, false)
    :char('b') => @navigator.toggle_boilerplate(@all)
    else => {}
  }
}
