# Reviews

## 2027-01-08, at 0a0d5f6
Four bugs, none of them in `--output`. All were seen in the built program, with the default options. M is the nine-line `mix` function in TICKET.md. To "mark all" is to press `C` and `y` in the viewer.

### Bugs, worst first
**1. A renamed copy is missed if the old name is also a literal's prefix or suffix.** `b.py` is:

    def escape(b):
        b = b.replace(b"&", b"&amp;")
        b = b.replace(b"<", b"&lt;")
        b = b.replace(b">", b"&gt;")
        b = b.replace(b"'", b"&apos;")
        b = b.replace(b"\t", b"&#9;")
        return b

`a.py` is the same with the variable `b` renamed to `data`. Its literals are still `b"…"`. Run `dotplot a.py b.py --report`.
- Right: one renamed passage of 100 symbols, by rule 5. One variable was renamed, and `b` isn't reserved. That's the answer if the variable in `b.py` is called `q`.
- Seen: no passage, and no warning.
- The same happens in Rust with `b` and `b'0'`, as in a hex decoder whose arms are like `b'a'..=b'f' => Some(b - b'a' + 10),` (97 symbols), and in C with `f` and `1.f`, as in an easing function whose lines are like `if (f > 1.f) return 1.f;` (79 symbols).

**2. A SQL copy is missed if it's given MySQL's `#` comments, or nested ones.** `b.sql` is:

    SELECT c.name, SUM(o.total) AS spent
    FROM customers c
    LEFT JOIN orders o ON o.customer_id = c.id
    WHERE o.state = 'Paid' AND o.region IN (1, 2, 3)
    GROUP BY c.name
    HAVING SUM(o.total) > 100
    ORDER BY spent DESC;

`a.sql` is the same with ` # why` at the end of each line. Run `dotplot a.sql b.sql --report`.
- Right: "67 symbols identical", as with ` -- why`. Rule 5 says that changing the comments never hides a copy, and no opening mark is misread here.
- Seen: no passage, and no warning. It's the same with PostgreSQL's ` /* a /* b */ c */`. README.md says that those are read as code, but warns only of misread opening marks. It doesn't mention `#`.

**3. Spelling an operand another way makes verdicts stale.** `ours/a10.c` to `a26.c` are M, with `v10` to `v26` for `value`. `t1/b10.c` to `b17.c` and `t2/b18.c` to `b26.c` are M. Mark all in `dotplot ours t1 t2 --review audit`. The report has 17 copied, and 153 of 153 lines. Now run `dotplot ours t1 ./t2 --review audit --report`, or give `t2` by its full path.
- Right: the same totals. No file or option has changed, and the ticket for verdicts (d9cbfd6) says that a file is known by its path from FILE's folder "however the operands are spelled or ordered".
- Seen: 0 copied, 17 unreviewed, 17 stale, and **0 of 153 lines copied**. Each of our files is listed against a different file of theirs. The verdicts are still in FILE, but a nightly script that spells a path its own way leaves them out of the totals.
- On real code, Go 1.26's `syscall` against x/sys's `unix`, `windows` and `plan9`, respelling one operand made 23 verdicts stale, of 68,188 marked passages.

**4. Swapping OURS and THEIRS makes verdicts stale.** `y.go` is these lines from Go's `syscall/dir_plan9.go`, and `x.go` is the first 11 of them:

    d.Qid.Path, b = gbit64(b)
    d.Mode, b = gbit32(b)
    d.Atime, b = gbit32(b)
    d.Mtime, b = gbit32(b)
    n, b := gbit64(b)
    d.Length = int64(n)
    var ok bool
    if d.Name, b, ok = gstring(b); !ok {
        return nil, ErrBadStat
    }
    if d.Uid, b, ok = gstring(b); !ok {
        return nil, ErrBadStat
    }
    if d.Gid, b, ok = gstring(b); !ok {

Mark all in `dotplot x.go y.go --review audit`. The report has 2 copied, and 14 of y.go's 14 lines. Now run `dotplot y.go x.go --review audit --report`.
- Right: 2 copied and none stale. NOTES.md says, "A verdict still applies if OURS and THEIRS change places."
- Seen: 1 copied, 1 unreviewed, 1 stale, and 11 of y.go's 14 lines. The passage at `x.go:2-11` and `y.go:3-14` has become `x.go:3-11` and `y.go:2-14`.
- With the whole of that file against x/sys's `plan9/dir_plan9.go`, 5 of 9 verdicts went stale.

### For the owner to decide
These look deliberate, or follow from what README.md or NOTES.md says, but could hurt a user. Each was tried.
- **`--output` replaces an empty source.** `--output ours/__init__.py` exits with 0, and leaves the report in that file. README.md allows it, but rule 8 says that no source is changed at all.
- **A PATH inside a set changes the next night's totals.** With `--output ours/report.txt`, "9 of 9 lines copied" became "9 of 94" on the second run. README.md warns of it, but the program doesn't. Should it leave PATH out, as it does FILE?
- **The totals don't say that files were left out.** After a zero byte was added to a file that had been marked copied, the nightly run exited with 0, and replaced the report with one that had a copied passage fewer. The totals show a stale verdict, but the file is listed as left out only at the very end.
- **One new file can make all of a crowd's verdicts stale.** In bug 3, add M as `t1/a.c`, and keep the operands as they were. All 17 go stale, though none of their files changed.
- **Comments can hide a copy under an extension that the viewer doesn't know.** Bug 2's query with ` -- why` is missed if both files are `.ddl`, or both `.pks`. README.md says that such a file is read as C++, but warns only of files that are read as *different* languages. That case is missed too: M in a `.txt` file, against M renamed in a `.c` file.
- **Minified files make a huge report.** Each copied passage prints its lines uncut. Two one-line files of about 250 KB each, with all 7,486 passages marked copied, gave 3.9 GB.

### What was tried, and held
- **`--output`:** folders, missing folders, devices, `/dev/fd`, long and non-UTF-8 names, and sources and reviews reached through links. A limit on file size, closed standard streams, four signals partway through a save, and three runs at once. PATH was always as it was or whole, and a saved report of 176 MB was the printed one, byte for byte.
- **Finding copies:** 1,139 real Go, C and Python files, renamed and stripped of their comments, were all found. Joined into one file for each language, the originals had every line that isn't blank counted, in both directions.
- **Size:** 7,911 headers against themselves took 30 seconds. Large tables of zeros, SQL dumps, lists of names and JSON records each took under 9 seconds.
- **The viewer:** 20 sessions of 1,200 random keys and resizes, on odd text and names, without a panic.
- **Not tried:** files that can't be read, since the review ran as root, a power cut, and a disk that fails in a save's last step.

## 2027-01-08, second review, at 6e51ac6
Four more bugs. The code is the same as above, so those four stand, and aren't repeated. All were seen in the built program, with the default options unless others are given. M is as above.

### Bugs, worst first
**1. Of two edited copies in a row, the second is missed.** `b.c` is M. `a.c` is M with `15` for `13`, a blank line, and M with `mix2` for `mix` and `17` for `13`. Run `dotplot a.c b.c --report`.
- Right: two passages of "57 symbols edited", at `a.c:1-9` and `a.c:11-19`, since SPEC.md says that edited copies are chained. Each is found alone. Both are found if `int unrelated;` is put between them, or with the stricter `--max-gap 10`.
- Seen: only `a.c:1-9`, and no warning. The plot says "9 of 19 lines shared", and not 18. Swapping the operands misses it too.
- With a third copy (`mix3` and `11`), there are two passages, and one is `a.c:11-29`, which takes its matches from two functions. 19 of 29 lines are shared, and not 27.
- It needs short copies that are close together. Of 948 edited copies planted from Go's library, once or twice in a row, 21 lost half or a part of their lines, and each of those had just two matches. In four pairs of real folders, I found no passage that was lost whole.

**2. A renamed copy is missed if a literal holds the name in one of these ways.** In each pair, `a` is `b` with the names changed throughout. Run `dotplot a.pl b.pl --report`, and so on.
- Right: one renamed passage, by rule 5. NOTES.md says that a word "in the code that a literal holds" is a name.
- Seen: no passage, and no warning, in all five.

Perl, with `row` renamed to `r`. Both print the same under `perl`. It's found if it's written `$row->{name}`.

    sub show {
        my ($row) = @_;
        print "Name: $$row{name}\n";
        print "Mail: $$row{mail}\n";
        print "Age: $$row{age}\n" if $$row{age} > 17;
        return "$$row{name} <$$row{mail}>";
    }

PHP, with `name`, `email` and `age` renamed to `title`, `address` and `years`. It's found if it's written `{$user->name}`. The like in Groovy, with `"$user.name"`, is missed too.

    <?php
    function label($user) {
        echo "Name: $user->name\n";
        echo "Mail: $user->email\n";
        if ($user->age > 17) {
            echo "Age: $user->age\n";
        }
        log_line("sent to $user->email");
        return "$user->name <$user->email>";
    }

Rust, with `width` renamed to `cols`. It's found if `row` is renamed instead.

    fn show(row: &Row, width: usize) {
        println!("{:<width$}|", row.name);
        println!("{:>width$}|", row.total);
        println!("{:^width$}|", row.note);
        println!("{:-<width$}+", "");
    }

Kotlin, with `price` renamed to `cost`. It's found without the currency signs.

    fun bill(price: Int) {
        println("Net: $$price")
        println("Tax: $${price / 5}")
        if (price > 100) println("Saved: $${price / 10}")
        println("Due: $${price + price / 5}")
    }

**3. If FILE disappears while two viewers are open, verdicts are lost without a word.** `ours/a.c` is M with `v` for `value`, and `theirs/b.c`, `c.c` and `d.c` are M. Start `dotplot ours theirs --review audit`, and press `c`, `n` and `c`. Delete `audit`, as `git clean` would. Start a second viewer with the same arguments. In the first, press `n` and `x`.
- Right: 2 copied and 1 cleared, which is the answer without the second viewer. NOTES.md says, "If FILE disappears while a viewer is open, its next save writes back all that it knew", and rule 11 says that a verdict that was shown is never lost.
- Seen: 0 copied, 1 cleared and 2 unreviewed, both on the screen and in FILE. There's no message, and the first viewer had held the last copy of those verdicts.
- It's the same if the second viewer was open from the start, and is the first to save after the deletion.

**4. A line break outside a passage makes its verdict stale.** `b.c` is M, a blank line and `int theirs_only(char *p) { return *p; }`. `a.c` is M with `v` for `value`, a blank line and `int ours_only(void) { return 1; }`. Press `c` in `dotplot a.c b.c --review audit`. The report has 9 of 11 lines copied. Now break the last line of `a.c` after its `int`, as a formatter might, and run the report again.
- Right: 1 copied, and none stale. No symbol has changed, and the ticket for verdicts (d9cbfd6) says, "Line numbers, blanks, options and dimming don't matter." README.md promises that only "so long as the passage keeps those symbols", but here the blank is what changes them.
- Seen: 0 copied, 1 unreviewed, 1 stale, and **0 of 12 lines copied**. The passage has taken in the next function's `int`. The verdict is still in FILE.
- On real code, with Go's `syscall` against x/sys's `windows` and `plan9`, breaking the line after each `func name(` in ours made 1,486 verdicts stale, of 13,747 marked passages. With no file changed, `--boilerplate-files 1000` made one stale.

### For the owner to decide
These look deliberate, or follow from what README.md or NOTES.md says, but could hurt a user. Each was tried.
- **A note that's typed after a refused `m` is taken as keys.** Mark a passage and give it a note. Press `n` and `m`, and type `per counsel` without noticing "A note needs a verdict". The `p` goes back, and the `u` removes that verdict and its note, with no undo. With `v` on, `c` and then `m` is always refused, since the selection has moved on. Typing `exact copy` there gave three other passages verdicts.
- **An older copy of FILE wins silently.** If one is put back while a viewer is open, as by `git checkout`, the next save drops the newer verdicts from the screen, and says nothing.
- **Seven releases of one library turn a copy into boilerplate.** With M in ours and in each release, the plot says "0 of 9 lines shared + 9 boilerplate", and `b` would hide it.
- **A file that's in both sets counts twice toward boilerplate.** With M in `db/a.c` and four files under `db/vendor`, `dotplot db db/vendor` dims it, though only five files hold it.
- **A copy that's commented out with `//` on each line isn't found.** Inside one `/* */`, it is.
- **A reserved word can't be renamed even where it's an ordinary name,** as with PHP's `$class` and `$default`, or JavaScript's `opts.default`. Renaming those hid copies of 60 and 66 symbols.
- **TypeScript's `v[0]! / total` is misread as a pattern.** Renaming `total` hid a copy of 74 symbols. Rule 5 excepts misread marks, but README.md doesn't list this one.
- **A data file takes about 47 times its size in memory.** One CSV of 100 MB in ours took 4.7 GB and 16 seconds, and 25 MB took 1.3 GB. At that rate the limit of 1 GiB would need 50 GB, and no option leaves a file out.
- **Names that differ only in bytes that aren't UTF-8 look alike in the report.** `caf\xe8.c` and `caf\xe9.c` are both `caf�.c`, so counsel can't tell which was cleared. Their verdicts are kept apart.

### What was tried, and held
- **Unchanged excerpts:** 1,280 from Go's library, pasted once or twice into other files under four extensions. None lost a passage's worth of symbols.
- **Lopsided and repetitive text:** 32 zeros against 500,000, sparse and edited tables, long lists of names, and M 30,000 times, each in both directions, in 5 seconds or less. The zeros gave 499,983 passages, and the keys that I timed on them took under 0.2 seconds.
- **Limits:** a 1 GiB file that's one Latin-1 word, one a byte longer, extreme values of each threshold, and `-` or nothing as a path.
- **FILE:** through a link, through a link to nothing, and cut short while it's open.
- **Escape sequences, direction marks and line separators** in a file's name and text reached neither the side-by-side view nor the report raw.
- **Not tried:** what the review above didn't try, and a data file large enough to exhaust memory.
