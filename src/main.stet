// dotplot OURS THEIRS...
//
// Plots our source text against other people's, and shows the passages that they share.
import cli
import io
import screen_io { ScreenIo }
import terminal
import extra/term_ui as ui
import ./app { App }
import ./audit { Audit }
import ./comparison { Comparison }
import ./load { LeftOut, Loaded, ReviewSite }
import ./report { Operands }
import ./report_file
import ./review { Review }
import ./review_file
import ./subject
import ./thresholds { FileCount, Gap, Positive, Thresholds }
import ./view

const usual = Thresholds {}

type Roots = List<cli.File> where it.size > 0

// Plots the source text in OURS against that in THEIRS, so that shared passages appear as diagonal
// streaks. Each is a folder or a file. Sizes are in symbols: words and punctuation marks.
data Options {
  ours: cli.File,
  theirs: Roots,
  review: cli.File?,  // keep a verdict on each passage in FILE
  report: Bool,  // print the evidence as plain text, in place of the viewer
  output: cli.File?,  // save the whole report as PATH, or leave PATH as it was (implies --report)
  min_passage: Positive = usual.min_passage,  // show passages with at least N matched symbols
  // chain matches of at least N symbols (20 by default, or --min-passage if that's less)
  min_match: Positive?,
  max_gap: Gap = usual.max_gap,                            // chain across edits of up to N symbols
  boilerplate_files: FileCount = usual.boilerplate_files,  // dim text that's in N or more files
  // draw every pair of copies unless both sets have over N
  max_copies: Positive = usual.max_copies,
} where (min_match else 1) <= min_passage, "--min-match can't be above --min-passage"

Options is cli.Cli {
  ours as "OURS", theirs as "THEIRS", review as "--review FILE", output as "--output PATH"
}

fn Options.wants_report(self) -> Bool { @report or @output is not none }

// How long the program has to finish after a signal such as SIGTERM.
const time_to_stop = 5s

type Failure { message: LogLine }

data OpenReview { path: Path, saved: Review, site: ReviewSite }

fn open_review(options: Options) -> OpenReview? {
  file = try options.review
  path = file.path()
  {
    if not options.wants_report() { review_file.create_if_missing(path) }
    OpenReview { path, saved: review_file.read(path), site: ReviewSite.of(path) }
  } catch e {
    fail Failure { message: "can't use {file} for the review: {e}" }
  }
}

fn check_output(options: Options) {
  file = options.output else return
  roots = [options.ours.path()] + options.theirs.map(root => root.path())
  report_file.check(file.path(), roots) catch e {
    fail Failure { message: "can't use {file} for the report: {e}" }
  }
}

fn read_side(side: LogLine, roots: [cli.File], site: ReviewSite?) -> Loaded {
  loaded = load.read_set(roots.map(root => root.path()), site) catch e {
    fail Failure { message: "{e}" }
  }

  if loaded.sources.all(source => source.text.is_empty()) {
    fail Failure { message: "there's no text to compare in {side}" }
  }

  loaded
}

// What the viewer or the report is made from.
data Compared { all: Comparison, left_out: List<LeftOut>, audit: Audit? }

fn prepare(options: Options) -> Compared {
  check_output(options)
  opened = open_review(options)
  ours = read_side("OURS", [options.ours], opened?.site)
  theirs = read_side("THEIRS", options.theirs, opened?.site)

  // Millions of lines take some seconds.
  io.print_error(
    "Comparing {ours.sources.size.with_noun("file", "files")} with {theirs.sources.size.with_commas()}…"
  )
  limits = Thresholds {
    min_match: options.min_match else min(usual.min_match, options.min_passage),
    min_passage: options.min_passage,
    max_gap: options.max_gap,
    boilerplate_files: options.boilerplate_files,
    max_copies: options.max_copies,
  }

  all = Comparison.new(take ours.sources, take theirs.sources, limits)
  audited = opened.map(open => {
    our_paths = all.ours.files.map(file => ours.paths[file.name])
    their_paths = all.theirs.files.map(file => theirs.paths[file.name])
    Audit.new(open.path, open.saved, subject.sightings(all, our_paths, their_paths))
  })

  Compared { all, left_out: ours.left_out + theirs.left_out, audit: audited }
}

fn give_report(compared: Compared, options: Options) {
  claim if options.output is not none { io.write_stdout never called }
  claim if options.output is not none and succeeds { report_file.save returned _ }

  operands = Operands {
    ours: options.ours.text(),
    theirs: options.theirs.map(root => "{root.text()}"),
    review: options.review.map(file => "{file.text()}"),
  }

  if options.output is some(file) {
    report_file.save(file.path(), add => {
      report.write(compared.all, compared.audit, compared.left_out, operands, add)
    }) catch e {
      fail Failure { message: "can't save the report as {file}: {e}" }
    }
  } else {
    report.print(compared.all, compared.audit, compared.left_out, operands) catch e {
      fail Failure { message: "can't write the report: {e}" }
    }
  }
}

// Takes over the terminal, runs the view until it ends, and then puts the terminal back.
fn run_on_screen(edit app: App) -> ui.Ending {
  // With the mouse left alone, the terminal can select text to paste into a report.
  options = ui.Options { uses_mouse: false, uses_alt: false }
  (ending, received) = terminal.full_screen(time_to_stop, screen => with ScreenIo = screen.io() {
    // `ui.run` would copy both sets of files at each key, and there's no work here to lose.
    ui.run_without_undo(options, (edit provider) => with ui.View = edit provider {
      view.show(edit app)
    })
  }) catch e {
    fail Failure { message: "can't use the terminal: {e}" }
  }

  // If a signal stopped the program, it exits by that signal once main has returned.
  if received is some(signal) { Signals.exit_with_signal(signal) }
  ending
}

fn main() -> u8 {
  claim before report_file.save(path, _) { report_file.check(path) returned _ }
  claim never uses files except [files.read, io.update, io.save_with]

  options = cli.read<Options>("dotplot") catch e { return cli.report(e) }
  ending = {
    compared = prepare(options)
    if options.wants_report() {
      give_report(compared, options)
      return 0
    }

    Compared { all, left_out, audit } = take compared
    var app = App.new(all, left_out, audit)
    run_on_screen(edit app)
  } catch failure {
    return io.report(1, "dotplot: {failure.message}")
  }

  match ending {
    :quit => 0
    :interrupted => 130  // as a shell reports Ctrl-C
  }
}
