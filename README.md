# Borrowed Code Dot Plot

This program helps you find code that came from outside projects, for instance before you change your license. It plots your source text against other people's in a full-screen terminal viewer. A shared passage appears as a diagonal streak, even if its names, layout and comments were changed, and an edited copy appears as a broken streak. You read each passage side by side, mark it as copied or cleared, and save a report of the evidence.

A match is evidence for a person to review, and doesn't say who copied whom. Some copies can be missed, so read the [limits](#limits) before you rely on a clean result.

## From the plot to a saved report
This example compares the two small projects in sample/. Run it from the top of this repository, in a terminal whose font has Braille dots.

**1. Build the program and open the plot.**

    stet build -o tmp/dotplot
    tmp/dotplot sample/ours sample/theirs --review tmp/audit

The first operand, OURS, is your folder or file. One or more outside ones, THEIRS, follow it. The program only reads them. `--review FILE` names the file that keeps your verdicts, and you can leave it out if you only want to look.

```
Ours →   sample/ours/                    61 of 104 lines shared + 16 boilerplate
Theirs ↓ sample/theirs/                   62 of 94 lines shared + 16 boilerplate
             index/grow.c          index/lookup.c     log/record.c    query/l…
            ┌──────────────────────┬──────────────────┬───────────────┬────────┐
…ms/parity.c│⠉⠒⠂                   │⠉⠒⠂               ⠈⠑⠂             │⠉⠒      │
…s/rolling.c├⠢⠤⡀───────────────────┼⠢⢄⡀───────────────⠐⠤⡀─────────────┼⠢⢄──────┤
            │                      │                  │   ⠒⠢⢄⣀        │        │
            │                      │                  │       ⠑⠢⠤⣀    │        │
…ee/search.c├⠒⠤⡀───────────────────┼⠒⢄⡀───────────────⠐⠢⡀─────────⠉⠁──┼⠒⢄──────┤
            │                      │   ⠐⠒⠤⣀           │               │        │
            │                      │       ⠑⠤⢄⡀       │               │        │
            │                      │          ⠈⠑⠢⢄⣀   │               │        │
…ree/split.c├⡀─────────────────────┼⡀──────────────⠑⠢⢄⢀───────────────┼⡀───────┤
            │⠈⠉⠂ ⣀                 │⠈⠑⠂               │⠉⠂             │⠈⠑      │
            │     ⠉⠑ ⠐⠤⢄⣀          │                  │               │        │
            │            ⠑⠒⠤ ⠠⢄⡀   │                  │               │        │
            │                  ⠈⠑⠤⢄⣀                  │               │        │
            └ ⠑⢄ identical  ⠑⢄ renamed  ⠑⢄ boilerplate  ⠑⢄ copied  ⠑⢄ cleared──┘
19 passages in view, 19 unreviewed         index/grow.c:22 × tinytree/split.c:19
>             262 symbols edited       index/grow.c:7-36   …nytree/split.c:7-30
              183 symbols renamed      index/lookup.c:7-29 …ytree/search.c:8-33
               90 symbols identical    log/record.c:7-21   sums/rolling.c:7-21
               76 symbols boilerplate  index/grow.c:1-4    sums/parity.c:1-4
q quit  ? help  ↑↓←→ move  Enter in  Esc out  +- zoom  n p passage  Space read
```

Your files run across the plot, and theirs run down it. The passages are listed below it, with the largest selected. Text that many files hold, such as the license at the top of each, is *boilerplate*, and is dimmed.

**2. Read a passage.** Press Space to see the selected passage side by side, with your file on the left. Each line has `=` if it's the same, `~` if it was renamed and `!` if some of it is unmatched.

**3. Give your verdicts.** Press `c` to mark this passage as copied. To add a note, press `m`, type `Ask counsel` and press Enter. Press `n` to open the next passage, and `x` to clear it. Each verdict is saved at once, so you can press `q` to quit, and carry on later with the same command.

**4. Save the report.**

    tmp/dotplot sample/ours sample/theirs --review tmp/audit --output tmp/report.txt
    head -4 tmp/report.txt

The report begins with its totals:

    Passages: 1 copied, 1 cleared, 17 unreviewed
    Ours: 24 of 104 lines copied
    Theirs: 22 of 94 lines copied
    Stale verdicts: 0

## Keys
| Key | On the plot | Side by side |
|-|-|-|
| Arrows or `hjkl` | Move the cursor, and select the streak under it | Scroll |
| `n` `p` | Select the next or previous passage | Open it |
| Enter | Zoom in: folders, files, the passage, side by side | |
| Esc | Zoom back out | Return to the plot |
| `+` `-` `0` | Zoom in, zoom out, show everything | |
| Space | Open the selected passage | Page down |
| Tab, `r` | | Go to the chain's next match, list its renaming |
| `b` | Hide or show boilerplate | |
| `c` `x` `u` | Mark the selected passage copied or cleared, or remove its verdict and note | The same |
| `m` | Edit its verdict's note. Enter keeps it, and Esc cancels. If `m` is refused, every key but Ctrl-C is ignored until Enter or Esc | The same |
| `C` `X` | Mark every listed passage that's unreviewed, after `y` | |
| `v` | Hide or show the passages that have verdicts | |
| `s` `?` `q` | List the files that were left out, help, quit | The same |

## What counts as a copy
A *symbol* is a word or a punctuation mark. A *match* is a run of symbols that's the same on both sides, apart from names that were changed one-to-one. A *passage* is a chain of matches, with edits between them. Edited copies that stand in a row are each a passage.

Text that was copied unchanged, with its comments as they were, is one identical passage, whatever either file is called. So each line of a file that was copied whole is counted, unless it's blank. Where the copy goes on past the unchanged text, renamed or edited, its code and its comments are listed apart.

A file's extension chooses its language. A `.h` file is read as C, so there C++'s words count as names. An extension that the viewer doesn't know is read as C++, with a few more keywords such as `fn` and `let`. Prose, data and files with no extension have no names at all.

A word of code can be renamed unless the language of its own file reserves it, and a word that's kept matches even if only one side reserves it. So `new` in a `.c` file can become `fresh` in a `.cpp` file, and `class` in a `.h` file matches `class` in a `.cpp` file. The reserved words are a language's keywords, built-in types and constants, as src/language.stet lists them.

The code that a literal holds has names too, as in `"$user->name"` or `"{:<width$}"`. A literal's prefix or suffix, as in `b"&"` or `1.f`, has to be the same on both sides, and a variable that's spelled like it can be renamed freely.

Between SQL files, a reserved word matches itself in any case, even if one file writes it in several ways. Such a match is called renamed, and `r` lists the two spellings. Names and literals keep their case, and so does SQL against any other language.

These options set the thresholds:

| Option | Default | Meaning |
|-|-|-|
| `--min-passage N` | 50 | A passage is shown if it has this many matched symbols. Ten or more of the same mark in a row, a *ruled line*, count as one here, though not in the size that's shown |
| `--min-match N` | 20 | This is the shortest match in a chain. It can't be above `--min-passage`, so the default is that if it's less |
| `--max-gap N` | 60 | This is the longest edit that a chain crosses |
| `--boilerplate-files N` | 8 | Text that's in this many files, counting both sets, is dimmed |
| `--max-copies N` | 16 | Text that *both* sets hold more often than this is a *crowd*. Each copy in it is drawn against some of the others, and not all, with an unchanged one among them if there is one. Such text starts a match only if it's a passage by itself. Text that kept its names counts only the copies that have those names |

## How verdicts are kept
The keys for verdicts need `--review FILE`. The viewer creates FILE if it's missing, and saves each verdict there before it shows it. Copied streaks are magenta, and cleared ones are green. Several viewers on one machine can share FILE.

FILE is binary, has a checksum, and is never compared. If it's damaged or isn't a review, the program exits with 1 and leaves it alone. Each save replaces it whole, by way of a hidden file beside it, so its folder has to be writable.

A verdict belongs to two files, and to every symbol from the passage's first to its last on each side, edits and comments included. It outlasts changes to blanks, line numbers and options, so long as the passage keeps those symbols. Passages with the same files and texts share it. A file is known by its path from FILE's folder, so **move FILE and the sets together.** A verdict that fits no passage of this run is *stale*. It stays in FILE, and applies again if its passage returns.

## What the report holds
The report is plain text, and needs no terminal. It gives the totals, the operands and thresholds, our files that have copied lines, and each copied passage in full. It then has a line for each cleared passage, unreviewed passage and stale verdict, and for each file that was left out. A line is copied if it holds a matched symbol of a copied passage, boilerplate or not.

`--report` prints it, and writes no file. `--output PATH` saves that same report as PATH, and prints nothing on standard output. It implies `--report`. **PATH holds either what it held before or a whole report,** even if the run fails or is killed, so use it in place of `>`.

A file that's at PATH is replaced without a question, unless it's a review, or is in OURS or THEIRS and isn't an earlier report, even if it's empty. Those are refused with exit code 1 before anything is compared, as are a folder, a pipe, a device and a PATH whose folder is missing or can't be written.

## Time and memory
On four cores, 0.3 million lines against 0.5 million took 3 seconds and 0.6 GB. Comparing 2.8 million lines with themselves took 29 seconds and 4.8 GB, and then a key took under a second.

With 50,000 verdicts, FILE had 14 MB, and a key that saves took a quarter of a second. A report of 1.1 GB, on 1.6 million lines against themselves, took 39 seconds to make and save.

## What's proved
The proofs begin with the text of the files, once that's been read. They cover the passages, the counts and the verdicts, but not how those are shown or printed. **They say that each match is real, and not that each copy is found.** src/guarantees.stet states the rules of a match in terms of the files' text.
- **Symbols.** Each file that was read is on its own set's axis, once. It's broken into whole words and single marks, with only blanks between them. Which characters are letters, marks and blanks is only tested. Each symbol has the line that it's written on, which on the plot belongs to its own file and to no other. Two symbols are taken to be spelled alike exactly when their text is equal.
- **The check of a match** accepts two runs of symbols exactly when they differ only in names, and the names correspond one-to-one. A keyword and a name that are spelled alike count as one word. Between the code of two SQL files, and nowhere else, it's given each reserved word in lower case.
- **Matches.** Every match that's kept has passed that check, lies inside one file on each side, and is called renamed exactly when its symbols differ, if only in case. So one that's called identical has the same symbols, letter for letter, though the blanks between them may differ, and so may the comments in a match of code. This is checked on each run: the search only proposes matches, and the program would stop at a false one, or at one that's too short.
- **Passages.** Each has one or more matches between the same two files. They're in order on both sides, each has at least `--min-match` symbols, and they're at most `--max-gap` apart. Its size is the sum of its matches' sizes, less their overlaps. That's at least `--min-passage`, and counts no symbol twice.
- **Counts.** A line is counted as shared exactly when it holds a matched symbol that isn't boilerplate, and both it and the line that it's matched to are in view. It's counted as boilerplate exactly when it has matched symbols in view, and all of them are boilerplate. No line is counted twice. Which symbols are boilerplate is only tested, and so is the total of lines that the counts are out of.
- **Changing a review.** A change leaves every other verdict and note as it was, and adds no verdict but the one that was given. Marking many passages replaces no verdict, changing a verdict keeps its note, and changing a note keeps its verdict. The viewer takes up a change only once FILE has been updated, and if that fails, its review is as it was. It's only tested that each key makes the right change, and that FILE then holds that change along with other viewers' verdicts.
- **Typing a note.** With a review, `m` always begins typing, even where it's refused, and only Enter or Esc ends that. Meanwhile the viewer records no change but a note. It's only tested that the keys reach it, and that `q` doesn't quit then.
- **Applying a review.** A passage is known by its two files' paths and a digest of its text on each side. It has exactly the verdict that the review holds for those, and a verdict is stale exactly when no passage has them. Working out the paths and the digests is only tested. Nor is it proved that a later run finds the same passages, so a verdict can go stale though its files haven't changed.
- **The report's figures.** Each passage is in exactly one of the copied, cleared and unreviewed lists, by its verdict and in order. A line is counted exactly when it holds a matched symbol of the passages being counted, and only once. It's only tested that the report counts the copied ones, and that its figure for each file is right.
- **Saving the report.** PATH is checked before the report is saved. The report is saved only by the library's call that replaces a file in one step, and the save succeeds only if that call did. It's only tested that what's saved is the whole report, and that the check refuses the right files and leaves PATH as it was.

The runtime keeps the program from changing any file but FILE, PATH and the hidden files that they're saved through, by the limits in package.stet.

## What's only tested
- **That copies are found is only tested.** A search that found nothing would satisfy every proof, so it's compared with one that tries every pair of places. It must find planted copies among several files: in ten languages if their names, layout and comments were changed, and under any file names if they're unchanged, even in a crowd of near copies. It must find recased SQL, and edited copies in a row with the lines that each has alone. It must also find an edited copy that kept its names, in a crowd that has its shape.
- **Languages.** Tests check which files are SQL, which symbols are code, comments or literals, and which are names or reserved words. Each language's reserved words, its ways to write a comment or a literal, and its literals' prefixes, suffixes and names are checked against a second list.
- **Choosing passages.** Tests check that the best chain is chosen and is parted between copies, that a copy is listed only once, and what's boilerplate. They check that unchanged text is one passage, that each line of a whole copy is counted, and that a ruled line counts as one symbol toward `--min-passage`.
- **Files and screens.** Tests cover reading files and listing those that are left out, the plot's dots and colors, the side-by-side view and the keys. test/run.stet drives the built program over a million lines a side.
- **Keeping verdicts.** A verdict that was shown has to outlast a kill, a power cut, a failing disk and another viewer's save, which are simulated. A damaged FILE has to be refused, and one that an earlier build saved has to give the same report. A verdict has to follow its files and text, and no others. Texts are told apart by their SHA-256 digests.
- **Showing verdicts.** Tests check which verdicts the screens show, and the report's text, which has no control character but its line breaks. test/review.stet gives 50,000 verdicts in the built program, and times the keys.
- **The saved report.** It has to be the printed one, byte for byte, and mustn't replace a review or a source. PATH has to be as it was or a whole report after a kill, a power cut, a full or failing disk and two runs at once, which are simulated.

## Limits
### Copies that may be missed
- **The viewer doesn't guess a language from the text.** Between files that are read as different languages, or as a language that isn't theirs, a copy whose names or comments were changed may be missed.
- **A copy that's commented out with `//` on each line is missed.**
- **No language is parsed in full.** Here-documents, literals such as Perl's `qw(a b)`, patterns outside JavaScript, text in JSX or around PHP, and `"` and `'` literals that run over lines outside Rust are read as code. So a `/*` or a quote in one is misread as an opening mark, as is the `/*` of `src/*.c` in a `Makefile.in`, and the `/` of TypeScript's `v[0]! / total`. A renamed copy may be missed between such a mark and a later closing one, which for `//` or a one-line literal may be the end of its line. A block comment's mark that nothing in its file closes hides nothing.
- **A SQL file doesn't say its dialect.** One or more `#`, followed by a blank or the line's end, open a comment to the end of the line. So `#why` is code, and PostgreSQL's `a # b` is misread as a comment, as is the end of `"Order # 1"`. Block comments nest, but one that would then never close ends at its first `*/`.
- **Some names in literals are taken for text,** so renaming them breaks a match. They are a key, as in Perl's `"$row{name}"`, what only a library or another program fills in, as in `"%(name)s"`, Scala's `sql"$name"` or make's `"$$name"`, a command in Tcl's `"[…]"` or in the shell's backticks inside quotes, and the code in Swift's `#"…"#` and C#'s `$$"""…"""`.
- **Some text in literals is taken for names,** so renaming a variable that's spelled like it breaks a match. That goes for the format in Python's `f"{n:d}"`, `f"{n!r}"` or C#'s `$"{n:d}"`, a pattern's words and flags outside JavaScript, Ruby's `%w` unless it follows an operator or a bracket, and a word after `{` in any Rust string.
- **Chinese and Japanese aren't split into characters.** A word is a run of letters, so a whole clause is one symbol, and a comment or prose in those languages has to be long to be found.

### Copies that may be dimmed
Look through the dimmed passages before you clear a file.
- **Code whose every piece is common is dimmed, even if only two files hold the whole of it.** Each run of `--min-match` symbols is judged by itself, so a short renamed function that's all everyday lines can be shown as boilerplate.
- **A copy is dimmed if theirs holds seven releases of its library,** since with yours that makes eight files. A file that's in both sets counts twice toward that.

### Passages and counts that may be inexact
- Where a copy's code and its comments are listed apart, a short comment between long code may go uncounted, and so may short code between long comments. Each stretch that's left out is too short to be a passage.
- A copy of a text's start, followed by a copy of its end, looks like one edited copy, and is listed as one.
- Where copies stand in a row and the copied code repeats itself, a passage may take a match from the copy beside it, and a few lines may then go uncounted.

### Verdicts that may be lost or go stale
- **If FILE is deleted while two viewers are open, verdicts can be lost** without a word, since whichever makes it anew doesn't know the other's.
- **Putting back an older FILE while a viewer is open loses the newer verdicts.**
- **A verdict can go stale though no symbol of its files has changed.** That can happen:
  - when a threshold is changed, since its passage may then change too
  - when OURS and THEIRS are swapped, since the matches may then be chained in another way
  - when a line beside its passage is broken differently, since a passage's ends are cut back to a line break
  - in a crowd, when a file is added to it or an operand is spelled differently, as `./theirs` for `theirs`, since other copies may then be paired

### The report, and what a kill leaves behind
- **The report's totals don't mention files that were left out.** Those are listed only at its very end.
- **Minified files can make the report huge,** since each copied passage prints its lines uncut.
- **Keep PATH outside the sets,** or the last report is compared like any other file.
- A kill may leave a hidden file beside FILE until the next save, or a part of a report in a hidden file beside PATH until the next run removes it.
