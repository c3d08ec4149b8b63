// The options that need no review. The program runs as a process, with no terminal.
import file_details
import server/scenarios { main_host, run_command, start_command, write_file }
import ./processes { printed, with_three_copies }
import ./samples { mix }

test "--min-passage can be below 20 with no --min-match" with scenarios {
  with_three_copies(() => {
    text = printed("ours theirs --min-passage 10")
    expect text == printed("ours theirs --min-passage 10 --min-match 10")
    expect text.starts_with("Passages: 0 copied, 0 cleared, 3 unreviewed\n")
    expect run_command("ours theirs --report --min-passage 10 --min-match 20").exit_code == 2
  })
}

// In the report's order, with the least that each takes, and its default.
const thresholds: List<(Text, Int, Int)> = [
  ("--min-passage", 1, 50),
  ("--min-match", 1, 20),
  ("--max-gap", 0, 60),
  ("--boilerplate-files", 3, 8),
  ("--max-copies", 1, 16),
]

type Raise = u8 where it < 60

test "thresholds are refused only for a --min-match that she gave, and the report has each" (
  raised: [Raise?; 5],
) with scenarios {
  with_three_copies(() => {
    var arguments = "ours theirs --report", values = List<Int>()
    for at, (option, least, default) in thresholds {
      given = raised[at].map(raise => least + Int(raise))
      if given is some(value) { arguments.add(" {option} {value}") }
      values.push(given else if at == 1 { min(default, values[0]) } else { default })
    }

    outcome = run_command(arguments)
    expect outcome.exit_code == if values[1] > values[0] { 2 } else { 0 }
    lines = List.filled_by(5, at => "{thresholds[at].0} {values[at]}\n")
    expect outcome.exit_code == 2 or outcome.stdout.contains(lines.join(""))
  })
}

test "the report lists version history and a named pipe as left out" with scenarios {
  with_three_copies(() => {
    for path in ["theirs/.hg/e.c", "theirs/.svn/e.c"] { write_file(path, mix) }
    main_host().edit_disk(disk => with Fs, Disk, FileInfo, FileControl = edit disk {
      file_details.make_pipe("theirs/pipe", 0o600)
    })

    text = printed("ours theirs")
    expect text.starts_with("Passages: 0 copied, 0 cleared, 3 unreviewed\n")
    expect text.ends_with("""
      Files left out
      --------------
      theirs/.hg: version history
      theirs/.svn: version history
      theirs/pipe: not a regular file

      """)
  })
}

test "a report that can't be written gives 1" with scenarios {
  with_three_copies(() => {
    reporter = start_command("ours theirs --report", has_piped_output: true)
    reporter.close_output()
    expect reporter.wait_for_exit(30s) == 1
  })
}
