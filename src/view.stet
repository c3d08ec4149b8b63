// Passes keys to the app, and draws the screen that it's on.
import extra/term_ui as ui
import extra/tui { Frame }
import ./app { App }
import ./plot_screen { Layout }
import ./reader_screen

const min_columns = 40
const min_rows = 12

pub fn show(edit app: App) {
  ui.with_size((columns, rows) => {
    is_too_small = columns < min_columns or rows < min_rows
    if (is_too_small or not app.is_typing()) and ui.is_pressed(:char('q')) { ui.quit() }
    if is_too_small {
      return ui.text("The window has to be at least {min_columns} by {min_rows}. Press q to quit.")
    }

    // This does nothing unless the size has changed, so it's safe outside a handler.
    layout = Layout.of(columns, rows)
    app.resize_plot(layout.columns, layout.rows)

    room = reader_screen.room(columns, rows, app.audit)
    ui.on_event(event => app.handle(event, room))

    ui.canvas((edit frame) => draw(edit frame, app))
  })
}

fn draw(edit frame: Frame, app: App) {
  if app.page is some(shown) {
    shown.draw(edit frame)
  } else if app.reader is some(open) {
    reader_screen.draw(edit frame, app.all, open, app.audit)
  } else {
    plot_screen.draw(edit frame, app.all, app.navigator, app.left_out.size, app.audit)
  }

  if app.prompt is some(shown) { shown.draw(edit frame) }
}
