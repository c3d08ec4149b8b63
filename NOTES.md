# Notes

## Open questions
None.

## What must always hold
1. **Nothing is shown as a match unless it is one.** Symbol by symbol, the two sides are the same, apart from names and, between SQL files, the case of reserved words.
2. **A renaming is consistent and one-to-one.** Within a match, a name never becomes two names, and two names never become one.
3. **A match never runs from one file into the next,** and nor does a chain.
4. **A line is counted once,** however many matches it's in.
5. **Within one language, a copy that's long enough is never missed,** whatever its names, layout and comments were changed to, short of that language's own words and of README.md's limits.
6. **Text that was copied unchanged, and is long enough, is found whatever its files are called.**
7. **Boilerplate is dimmed, and a copy that stands next to it isn't.**
8. **No file is changed but the review's FILE and the report's PATH, no source is changed at all, even an empty one, and no file is left out without a word.** So `--output` refuses a review, and any file in a set that isn't an earlier report.
9. **When a file that's long enough is copied whole, every line of it that holds a symbol is counted,** whatever the two files are called.
10. **A passage that's called identical has the same symbols, letter for letter, on both sides.**
11. **A verdict that was shown is never lost,** unless a reviewer changes or removes it, even if the program is killed. The exceptions are a FILE that's deleted while two viewers are open, and an older FILE that's put back while one is.
12. **A verdict is never shown on text or files other than those it was given for.**
13. **The report lists every passage once, and counts no line twice.**
14. **No control character from a file or its name reaches the report raw.**
15. **PATH holds either what it held before or a whole report, and never a part of one.**
16. **A saved report is the same, byte for byte, as the printed one.**
17. **With `--review`, what's typed after `m`, up to Enter or Esc, never gives, changes or removes a verdict.**

## Other rules
### Reading files
- Binary files, links, `.git`, `.hg` and `.svn`, files over 1 GiB, and whatever can't be read are left out and listed. So is a second name for a file in the same set. A file that's in both sets matches itself.
- A file is read as UTF-16 if it has that byte-order mark, and otherwise as UTF-8, with each byte that doesn't fit read as Latin-1. A line ends at LF, CR LF or a CR by itself. `.inc`, `.m`, `.y` and `.l` are read as C, and `.mm` and `.cu` as C++.

### Symbols and names
- Unicode says what's a letter, a mark or a blank, and a character that's invisible is a blank. Blanks never count, even in a literal, and nor does a backslash that ends a line of code.
- Numbers, punctuation and the words of a literal or a comment have to be the same on both sides. Any other word that isn't reserved is a name, even a library's or SQL's `SUM`, and so is one wherever its language reads a name in a literal. A name is one word, so changing `row` to `$row` is an edit, and in Rust's `"{:0width$}"`, `0width` is renamed apart from `width`.
- A prefix or a suffix is a part of a literal only if the file's language gives it, as with `1.e5` and JavaScript's `/a/g`. One that a program defines is a name, as in `"a"_km` or `"%"PRId64`. The `s` of `"a"s` is a suffix in C++, and a macro in C.
- In Python, three quotes open a comment if they begin a line outside braces, and the code before them doesn't end with one of `( [ { , = + %`. Otherwise they open a literal.
- The opening mark of a block comment, or of a literal that could run over lines, is ordinary symbols if it's never closed. Where comments nest, a closing mark goes to the innermost, except in SQL as README.md says.
- In SQL, a reserved word is one even in double quotes, and `#` can open a comment even straight after a word. SQL whose reserved words were only recased has kept its names, for the rules on crowds and boilerplate.

### Passages
- Comments are compared apart from code, and without their punctuation. Unchanged text is also compared with every comment and its punctuation, and such runs aren't chained. A run is called "comments" if neither side reads any of it as code.
- An unchanged run takes the place of the passages inside it if none reaches beyond it, or if it's all of either file. Otherwise, if both files read it alike, only each stretch of it that's long enough, and that no passage touches, is listed. If they read it differently, it's listed as one, in place of the passages inside it. A passage that reaches beyond it stays, and the run is then listed only if it adds `--min-passage` symbols. The same goes for a run that has such a stretch once we ignore what's dimmed only for standing next to boilerplate.
- In a crowd of near copies, code that was copied unchanged is drawn against all its unchanged copies, unless those are a crowd too. That includes the pieces of an edited copy. Such a match stops at the first name that differs. A file that was copied whole is drawn against a whole copy.
- A ruled line's marks are "in a row" whatever blanks or line breaks lie between them, and only those that a match holds are counted. A match that's only a piece of one of our ruled lines counts as one symbol. Ruled lines count in full toward `--min-match` and `--max-gap`. Of two ways to chain a match, the one that's longer without its ruled lines is chosen.
- A chain is parted between copies where both parts are long enough, and match mostly the same text or `--min-passage` symbols of it. It's also parted where it skipped nearer matches with which a part is long enough, even if the other part is then too short to show. Matches that no passage took are chained among themselves.
- A passage's ends are cut back to a line break, by less than `--min-match` symbols, unless that would make it too short to show. The cut stops at any symbol of a passage that it replaces.
- Each match has one renaming, and a chain needn't. A chain is called "edited", and if its matches disagree it says so when it's opened.

### Boilerplate
- Files count together if they hold the same code, the same comment or the same text with both. Text that was copied with its names is boilerplate only if many files have it with those names. Renamed text is boilerplate if many files have it under any names, or under any keywords too if it has a word that only one side reserves. Text that overlaps its own repeat, such as a row of zeros or a ruled line in a passage, is dimmed even in two files.
- Inside a copy, common text is dimmed only where it's as long as a passage. In unchanged text, that goes for the code without its comments too, and for the comments without the code. All of a match is dimmed if the rest of it is shorter than `--min-match`.

### The viewer
- Boilerplate is still drawn, listed and counted, and passages are ordered by how much of them isn't boilerplate. The total of lines in view includes blank ones, and hiding boilerplate changes no count of lines.
- If there's no next passage in view, `n` zooms out until there is. When a verdict hides the selected passage, the next is the one that `n` would select, or the first if there's none after it. When `v` hides it, the next is chosen in the same way, but only among those in view.
- A match opens with its beginning in view on both sides. If one side's lines are so much longer that this can't be done level, the sides are scrolled apart.
- Boilerplate with a verdict takes the verdict's color, and stays dim. Where streaks share a cell, copied shows over unreviewed, and that over cleared, though boilerplate still gives way to any other text.
- `m` needs a verdict, and an empty note is no note. After `C` or `X`, any key but `y` cancels. With `--review`, `m` is refused there too, and on the help or a list.

### The review and the report
- A verdict doesn't say which set is ours, so a passage and its exact mirror image share one. Links in an operand or in FILE are followed before a file's path from FILE's folder is worked out. A file with several names in one set is known by the first in alphabetical order.
- An empty FILE isn't a review. If FILE disappears while a viewer is open, its next save writes back all that it knew, unless another viewer has made FILE anew. If FILE is damaged meanwhile, saving fails.
- A viewer takes in other viewers' verdicts each time that it saves. `C` and `X` leave alone a passage that another has marked meanwhile, `c` and `x` keep another's note, and `m` keeps another's verdict. If another has removed the verdict, `m` says so and keeps no note.
- The report shows a tab in a file's text as four spaces, and any other control character or direction mark as `�`. A stale verdict's files are named from FILE's folder, and its lines are those that it had when it was last marked.
- PATH is tried before any set is read, and a file there that can't be both read and replaced is refused. A link is followed, and stays a link. A file that's replaced keeps its permissions. If the disk fails in the very last step of a save, as it's told to keep the new name, the exit is 1 though PATH already holds the whole new report.
- The program exits with 1 if an operand can't be read, a set has no text, FILE or PATH can't be used, the report can't be written or the viewer has no terminal, with 2 for a wrong command line, and with 130 at Ctrl-C.
