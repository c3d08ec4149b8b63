# Reviews

## 2027-01-08, at 0a0d5f6
Four bugs, none of them in `--output`. All were seen in the built program, with the default options. M is the nine-line `mix` function in TICKET.md. To "mark all" is to press `C` and `y` in the viewer.

### Bugs, worst first
**1. A renamed copy is missed if the old name is also a literal's prefix or suffix.** `b.py` is:

    def escape(b):
        b = b.replace(b"&", b"&amp;")
        b = b.replace(b"<", b"&lt;")
        b = b.replace(b">", b"&gt;")
        b = b.replace(b"'", b"&apos;")
        b = b.replace(b"\t", b"&#9;")
        return b

`a.py` is the same with the variable `b` renamed to `data`. Its literals are still `b"…"`. Run `dotplot a.py b.py --report`.
- Right: one renamed passage of 100 symbols, by rule 5. One variable was renamed, and `b` isn't reserved. That's the answer if the variable in `b.py` is called `q`.
- Seen: no passage, and no warning.
- The same happens in Rust with `b` and `b'0'`, as in a hex decoder whose arms are like `b'a'..=b'f' => Some(b - b'a' + 10),` (97 symbols), and in C with `f` and `1.f`, as in an easing function whose lines are like `if (f > 1.f) return 1.f;` (79 symbols).

**2. A SQL copy is missed if it's given MySQL's `#` comments, or nested ones.** `b.sql` is:

    SELECT c.name, SUM(o.total) AS spent
    FROM customers c
    LEFT JOIN orders o ON o.customer_id = c.id
    WHERE o.state = 'Paid' AND o.region IN (1, 2, 3)
    GROUP BY c.name
    HAVING SUM(o.total) > 100
    ORDER BY spent DESC;

`a.sql` is the same with ` # why` at the end of each line. Run `dotplot a.sql b.sql --report`.
- Right: "67 symbols identical", as with ` -- why`. Rule 5 says that changing the comments never hides a copy, and no opening mark is misread here.
- Seen: no passage, and no warning. It's the same with PostgreSQL's ` /* a /* b */ c */`. README.md says that those are read as code, but warns only of misread opening marks. It doesn't mention `#`.

**3. Spelling an operand another way makes verdicts stale.** `ours/a10.c` to `a26.c` are M, with `v10` to `v26` for `value`. `t1/b10.c` to `b17.c` and `t2/b18.c` to `b26.c` are M. Mark all in `dotplot ours t1 t2 --review audit`. The report has 17 copied, and 153 of 153 lines. Now run `dotplot ours t1 ./t2 --review audit --report`, or give `t2` by its full path.
- Right: the same totals. No file or option has changed, and the ticket for verdicts (d9cbfd6) says that a file is known by its path from FILE's folder "however the operands are spelled or ordered".
- Seen: 0 copied, 17 unreviewed, 17 stale, and **0 of 153 lines copied**. Each of our files is listed against a different file of theirs. The verdicts are still in FILE, but a nightly script that spells a path its own way leaves them out of the totals.
- On real code, Go 1.26's `syscall` against x/sys's `unix`, `windows` and `plan9`, respelling one operand made 23 verdicts stale, of 68,188 marked passages.

**4. Swapping OURS and THEIRS makes verdicts stale.** `y.go` is these lines from Go's `syscall/dir_plan9.go`, and `x.go` is the first 11 of them:

    d.Qid.Path, b = gbit64(b)
    d.Mode, b = gbit32(b)
    d.Atime, b = gbit32(b)
    d.Mtime, b = gbit32(b)
    n, b := gbit64(b)
    d.Length = int64(n)
    var ok bool
    if d.Name, b, ok = gstring(b); !ok {
        return nil, ErrBadStat
    }
    if d.Uid, b, ok = gstring(b); !ok {
        return nil, ErrBadStat
    }
    if d.Gid, b, ok = gstring(b); !ok {

Mark all in `dotplot x.go y.go --review audit`. The report has 2 copied, and 14 of y.go's 14 lines. Now run `dotplot y.go x.go --review audit --report`.
- Right: 2 copied and none stale. NOTES.md says, "A verdict still applies if OURS and THEIRS change places."
- Seen: 1 copied, 1 unreviewed, 1 stale, and 11 of y.go's 14 lines. The passage at `x.go:2-11` and `y.go:3-14` has become `x.go:3-11` and `y.go:2-14`.
- With the whole of that file against x/sys's `plan9/dir_plan9.go`, 5 of 9 verdicts went stale.

### For the owner to decide
These look deliberate, or follow from what README.md or NOTES.md says, but could hurt a user. Each was tried.
- **`--output` replaces an empty source.** `--output ours/__init__.py` exits with 0, and leaves the report in that file. README.md allows it, but rule 8 says that no source is changed at all.
- **A PATH inside a set changes the next night's totals.** With `--output ours/report.txt`, "9 of 9 lines copied" became "9 of 94" on the second run. README.md warns of it, but the program doesn't. Should it leave PATH out, as it does FILE?
- **The totals don't say that files were left out.** After a zero byte was added to a file that had been marked copied, the nightly run exited with 0, and replaced the report with one that had a copied passage fewer. The totals show a stale verdict, but the file is listed as left out only at the very end.
- **One new file can make all of a crowd's verdicts stale.** In bug 3, add M as `t1/a.c`, and keep the operands as they were. All 17 go stale, though none of their files changed.
- **Comments can hide a copy under an extension that the viewer doesn't know.** Bug 2's query with ` -- why` is missed if both files are `.ddl`, or both `.pks`. README.md says that such a file is read as C++, but warns only of files that are read as *different* languages. That case is missed too: M in a `.txt` file, against M renamed in a `.c` file.
- **Minified files make a huge report.** Each copied passage prints its lines uncut. Two one-line files of about 250 KB each, with all 7,486 passages marked copied, gave 3.9 GB.

### What was tried, and held
- **`--output`:** folders, missing folders, devices, `/dev/fd`, long and non-UTF-8 names, and sources and reviews reached through links. A limit on file size, closed standard streams, four signals partway through a save, and three runs at once. PATH was always as it was or whole, and a saved report of 176 MB was the printed one, byte for byte.
- **Finding copies:** 1,139 real Go, C and Python files, renamed and stripped of their comments, were all found. Joined into one file for each language, the originals had every line that isn't blank counted, in both directions.
- **Size:** 7,911 headers against themselves took 30 seconds. Large tables of zeros, SQL dumps, lists of names and JSON records each took under 9 seconds.
- **The viewer:** 20 sessions of 1,200 random keys and resizes, on odd text and names, without a panic.
- **Not tried:** files that can't be read, since the review ran as root, a power cut, and a disk that fails in a save's last step.
