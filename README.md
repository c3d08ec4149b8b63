# Borrowed Code Dot Plot

A full-screen terminal viewer that plots your source text against other people's. A shared passage is a diagonal streak, even if its names, layout and comments were changed. An edited copy is a broken streak, which is chained together. You zoom from whole folders down to the two passages side by side. A match is evidence for a person to review: it doesn't say who copied whom.

    stet build -o tmp/dotplot
    tmp/dotplot sample/ours sample/theirs

The first operand is your folder or file, and any number of outside ones follow. They're only read. The terminal needs a font with Braille dots.

```
Ours →   sample/ours/                    61 of 104 lines shared + 16 boilerplate
Theirs ↓ sample/theirs/                   62 of 94 lines shared + 16 boilerplate
             index/grow.c          index/lookup.c     log/record.c    query/l…
            ┌──────────────────────┬──────────────────┬───────────────┬────────┐
…ms/parity.c│⠉⠒⠂                   │⠉⠒⠂               ⠈⠑⠂             │⠉⠒      │
…s/rolling.c├⠢⠤⡀───────────────────┼⠢⢄⡀───────────────⠐⠤⡀─────────────┼⠢⢄──────┤
            │                      │                  │   ⠒⠢⢄⣀        │        │
            │                      │                  │       ⠑⠢⠤⣀    │        │
…ee/search.c├⠒⠤⡀───────────────────┼⠒⢄⡀───────────────⠐⠢⡀─────────⠉⠁──┼⠒⢄──────┤
            │                      │   ⠐⠒⠤⣀           │               │        │
            │                      │       ⠑⠤⢄⡀       │               │        │
            │                      │          ⠈⠑⠢⢄⣀   │               │        │
…ree/split.c├⡀─────────────────────┼⡀──────────────⠑⠢⢄⢀───────────────┼⡀───────┤
            │⠈⠉⠂ ⣀                 │⠈⠑⠂               │⠉⠂             │⠈⠑      │
            │     ⠉⠑ ⠐⠤⢄⣀          │                  │               │        │
            │            ⠑⠒⠤ ⠠⢄⡀   │                  │               │        │
            │                  ⠈⠑⠤⢄⣀                  │               │        │
            └──────────────────────┴ ⠑⢄ identical  ⠑⢄ renamed  ⠑⢄ boilerplate──┘
19 passages in view                        index/grow.c:22 × tinytree/split.c:19
>    262 symbols edited       index/grow.c:7-36        tinytree/split.c:7-30
     183 symbols renamed      index/lookup.c:7-29      tinytree/search.c:8-33
      90 symbols identical    log/record.c:7-21        sums/rolling.c:7-21
```

| Key | On the plot | Side by side |
|-|-|-|
| Arrows or `hjkl` | Move the cursor, and select the streak under it | Scroll |
| `n` `p` | Select the next or previous passage | Open it |
| Enter | Zoom in: folders, files, the passage, side by side | |
| Esc | Zoom back out | Return to the plot |
| `+` `-` `0` | Zoom in, zoom out, show everything | |
| Space | Open the selected passage | Page down |
| Tab, `r` | | Go to the chain's next match, list its renaming |
| `b` | Hide or show boilerplate | |
| `s` `?` `q` | List the files that were left out, help, quit | The same |

A *symbol* is a word or a punctuation mark. A *match* is a run of symbols that's the same on both sides, apart from names that were changed one-to-one. A *passage* is a chain of matches.

A file's extension chooses its language. Text that was copied unchanged, with its comments as they were, is found whatever either file is called. If it's shown as code or as comments, it isn't listed again, so a short comment in it may go uncounted. The viewer doesn't guess a language from the text, so **between files that are read as different languages, a copy whose names or comments were changed may be missed.** Prose, data and files with no extension have no names at all.

**A word can be renamed unless the language of its own file reserves it, and a word that's kept matches even if only one side reserves it.** So `new` in a `.c` file can become `fresh` in a `.cpp` file, and `class` in a `.h` file matches `class` in a `.cpp` file. The reserved words are a language's keywords, built-in types and constants, as src/language.stet lists them. A `.h` file is read as C, so there C++'s words count as names. An extension that the viewer doesn't know is read as C++, with a few more keywords such as `fn` and `let`.

| Option | Default | Meaning |
|-|-|-|
| `--min-passage N` | 50 | A passage is shown if it has this many matched symbols |
| `--min-match N` | 20 | The shortest match in a chain |
| `--max-gap N` | 60 | The longest edit that a chain crosses |
| `--boilerplate-files N` | 8 | Text that's in this many files is dimmed |
| `--max-copies N` | 16 | If *both* sets hold some text more often than this, each copy is drawn against some of the others, and not all. Such text starts a match only if it's a passage by itself |

On four idle cores, 1.6 million lines against 3.1 million took 7 seconds and 3.4 GB. Comparing 2.8 million lines with themselves took 14 seconds and 4.5 GB, and then a key took under a second.

## What's proved
- The check of a match accepts two runs of symbols exactly when they differ only in names, and the names correspond one-to-one. A keyword and a name that are spelled alike count as one word.
- Every match that's kept has passed that check, lies inside one file's symbols on each side, and is called renamed exactly when its sides differ. This is checked on each run: the search only proposes matches, and the program would stop at a false one.
- The count of shared lines is the number of lines marked as shared, and likewise for boilerplate. Marking a line again doesn't add to them, and together they never exceed the lines there are.

## What's only tested
- Breaking a file into symbols, and deciding which are names. Each language's reserved words are checked against a second list.
- That copies are found. The search is compared with one that tries every pair of places, and must find planted copies, under any pair of file names if they're unchanged.
- Chaining, listing a copy only once, deciding what's boilerplate, and which lines a match marks.
- Reading files, the plot, the side-by-side view and the keys. test/run.stet drives the built program over a million lines a side.
