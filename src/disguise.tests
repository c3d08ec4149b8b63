// Within one language, a copy is found whatever its names, layout and comments were changed to.
import random { Rng }
import ./comparison { Comparison }
import ./corpus { Source }
import ./drawn { Spot, one_of, small, uncrowded }
import ./samples { compare, counted, listed }
import ./thresholds { Thresholds }

// Each language, by its extension, with its ways to write a comment around WORDS.
table Dialect | line_comment: Str | other_comment: Str {
  c           | "// WORDS\n"      | "/* WORDS\n */"
  cpp         | "// WORDS\r\n"    | "/*WORDS*/"
  java        | "//WORDS\n"       | "/** WORDS */"
  go          | "// WORDS\n"      | "/* WORDS */"
  rs          | "/// WORDS\n"     | "/* WORDS */"
  js          | "// WORDS\n"      | "/* WORDS */"
  py          | "# WORDS\n"       | "\n'''WORDS\n'''\n"
  sh          | "# WORDS\n"       | "## WORDS\n"
  lua         | "-- WORDS\n"      | "--[[ WORDS\n]]"
  sql         | "-- WORDS\n"      | "/* WORDS */"
}

// A name is a slot, which each file fills in its own way.
type Piece = name(Size) | kept(Text)

const names = ["a", "b", "count", "Count", "_x1", "next_page"]

fn draw_code(edit rng: Rng, size: Size) -> List<Piece> {
  List.filled_by(size, _ => if rng.chance(0.4) {
    Piece.name(rng.below(names.size))
  } else {
    Piece.kept(one_of(edit rng, ["if", "while", "0", "17", "(", ")", ";", "+", "=", "'a'", "'#'"]))
  })
}

const layouts = ["", "", " ", " ", "\t", "\n", "\r\n", "\n\n  ", " \\\n", "\u{a0}", "\u{3000}"]

fn draw_spacing(edit rng: Rng, dialect: Dialect, previous: Piece) -> Text {
  if rng.chance(0.8) { return one_of(edit rng, layouts) }
  words = one_of(edit rng, ["", "why", "it's 17", `say "a`, "if (a) b = count + 0;"])

  // In the middle of an expression, Python's three quotes would add a literal, and not a comment.
  is_in_expression = dialect is :py and previous is :kept("(" | "+" | "=")
  other = if is_in_expression { dialect.line_comment } else { dialect.other_comment }
  one_of(edit rng, [dialect.line_comment, other]).replace("WORDS", words)
}

// Adds the code to a text, in a new layout with new comments. Returns which symbols are the code.
fn write(
  edit rng: Rng,
  edit text: Text,
  code: [Piece],
  own_names: [Str],
  dialect: Dialect,
) -> List<Size> {
  var written = List<Size>()
  for at, piece in code {
    if at > 0 { text.add(draw_spacing(edit rng, dialect, code[at - 1])) }
    spelling = match piece {
      :name(slot) => own_names[slot]
      :kept(kept) => kept[..]
    }

    first = drawn.symbols_of(text).size
    end = first + drawn.symbols_of(spelling).size
    would_join_words = drawn.symbols_of(text + spelling).size < end
    would_be_prefix = text.ends_with("b") and spelling.starts_with("'")
    text.add(if would_join_words or would_be_prefix { " {spelling}" } else { spelling })
    for symbol in first..end { written.push(symbol) }
  }

  written
}

// `copies` has the symbols of each copy that was planted.
data Planted { sources: List<Source> = [], copies: List<List<Spot>> = [] }

// Draws files of other code, and plants up to two copies in each, with `edge` at both their ends.
fn plant(edit rng: Rng, copied: [Piece], dialect: Dialect, edge: Str) -> Planted {
  var planted = Planted {}, own_names = names
  while planted.copies.is_empty() or planted.sources.size < 3 {
    file = planted.sources.size
    var text = ""
    for _ in 0..rng.below(3) {
      rng.shuffle(edit own_names)
      _ = write(edit rng, edit text, draw_code(edit rng, rng.below(6)), own_names, dialect)
      text.add(edge)
      written = write(edit rng, edit text, copied, own_names, dialect)
      planted.copies.push(written.map(at => Spot { file, at }))
      text.add(edge)
    }

    _ = write(edit rng, edit text, draw_code(edit rng, rng.below(6)), own_names, dialect)
    planted.sources.push(Source { name: "{file.zero_pad(3)}.{dialect.name}", text })
  }

  planted
}

test "each symbol of a disguised copy is matched to its original" (seed: u64, dialect: Dialect) {
  // An end that's in the middle of a line may be cut back.
  (edge, cut) = each(("\n", 0), (" ", small.min_match - 1))
  var rng = random.new(seed)
  copied = draw_code(edit rng, rng.between(small.min_passage, 24))
  ours = plant(edit rng, copied, dialect, edge)
  theirs = plant(edit rng, copied, dialect, edge)
  pairs = drawn.matched_pairs(Comparison.new(ours.sources, theirs.sources, uncrowded))
  for here in ours.copies {
    for there in theirs.copies {
      for at in cut..here.size - cut { expect pairs.has((here[at], there[at])) }
    }
  }
}

test "in a crowd, each disguised copy is matched to something" (seed: u64, dialect: Dialect) {
  var rng = random.new(seed)
  copied = draw_code(edit rng, rng.between(small.min_passage, 24))
  ours = plant(edit rng, copied, dialect, " ")
  theirs = plant(edit rng, copied, dialect, " ")
  limits = Thresholds { ..small, max_copies: 1 }
  pairs = drawn.matched_pairs(Comparison.new(ours.sources, theirs.sources, limits))
  cut = small.min_match - 1
  for here in ours.copies {
    expect Set.of(pairs.map(pair => pair.0)).has_all(Set.of(here[cut..here.size - cut]))
  }

  for there in theirs.copies {
    expect Set.of(pairs.map(pair => pair.1)).has_all(Set.of(there[cut..there.size - cut]))
  }
}

// Each of these has 6 symbols.
fn calls(name: Str, count: Size) -> List<Text> {
  List.filled_by(count, number => "{name}({number}, 0)")
}

test "a renamed macro is found, though its lines are continued in other places" {
  line_break = each("\n", "\r\n")
  ours = "#define A {calls("put", 9).join(" \\{line_break}")}"
  theirs = "#define B {calls("add", 9).join(" ")}"
  expect listed(compare([("a.c", ours)], [("b.c", theirs)])) == ["57 renamed a.c:1-9 b.c:1"]
}

test "renamed Python is found, though a literal in three quotes was moved to a line of its own" {
  (head, tail) = each(("run(", ")"), ("run(0,", ")"), ("run =", ""))
  line_break = if tail.is_empty() { " \\\n" } else { "\n" }
  ours = calls("put", 4).map(call => "{call}\n{head}{line_break}'''select 1'''{tail}\n")
  theirs = calls("add", 4).map(call => "{call}\n{head}'''select 1'''{tail}\n")
  all = compare([("a.py", ours.join(""))], [("b.py", theirs.join(""))])
  expect all.passages.map(passage => passage.kind()) == [:renamed]
  expect counted(all) == "12+0/12 8+0/8"
}

test "a copy is found when its blanks aren't ASCII, as in code that's pasted from a web page" {
  pasted = samples.mix.replace(" ", each("\u{a0}", "\u{3000}", " \u{200b}"))
  expect listed(compare([("a.c", pasted)], [("b.c", samples.mix)]))
    == ["58 identical a.c:1-9 b.c:1-9"]
}

test "a comment is found when its frame and its quotes aren't ASCII" {
  plain = List.filled_by(20, line => "// | it's \"word{line}\" |\n").join("")
  typeset = List.filled_by(20, line => "// │ it’s “word{line}” │\n").join("")
  expect listed(compare([("a.c", typeset)], [("b.c", plain)]))
    == ["60 identical comments a.c:1-20 b.c:1-20"]
}

test "an operator that isn't ASCII isn't a name" {
  ours = List.filled_by(20, line => "a ≤ {line};\n").join("")
  expect listed(compare([("a.scala", ours)], [("b.scala", ours.replace("≤", "≥"))])) == []
}

test "a renamed copy is found after a literal or a comment that holds other marks" {
  (name, before) = each(
    ("a.rs", `let s = r"\";`),
    ("a.rs", `/* a /* b */ 5" disk */`),
    ("a.js", `s.replace(/\/*$/, "");`),
    ("a.js", "s = `$\{a ? `http://b` : 1}`;"),
    ("a.cpp", "s = R\"(\nrm old/*\n)\";"),
    ("a.cs", "s = @\"\nrm old/*\n\";"),
  )

  ours = "{before}\n{calls("put", 9).join("\n")}"
  expect counted(compare([(name, ours)], [(name, calls("add", 9).join("\n"))])).ends_with("9+0/9")
}

test "a renamed copy is found below a string that runs over lines and holds a comment's mark" {
  body = samples.mix.replace("static int mix(int value, int seed)", "function mix(value, seed)")
  theirs = body.replace("value", "$value").replace("seed", "$seed")
  help = "$help = \"Usage: tool [files]\n  for example: tool logs/*.txt\n\";\n"
  all = compare(
    [("a.php", "<?php\n{help}{theirs.replace("$value", "$v")}")],
    [("b.php", "<?php\n{theirs}")],
  )
  expect listed(all) == ["69 renamed a.php:5-13 b.php:2-10"] and counted(all) == "9+0/13 9+0/10"
}

test "a renamed copy is found below a pattern of file names" {
  ours = "SOURCES = src/*.c\n{calls("put", 9).join("\n")}"
  expect listed(compare([("Makefile.in", ours)], [("b.in", calls("add", 9).join("\n"))]))
    == ["54 renamed Makefile.in:2-10 b.in:1-9"]
}

test "a renamed copy is found when comments of a less common form were added" {
  (name, comment) = each(
    ("a.php", "# why"),
    ("a.py", `r"""why"""`),
    ("a.lua", "--[=[\nwhy ]=]"),
    ("a.rb", "=begin\nwhy\n=end"),
  )

  ours = calls("put", 9).join("\n{comment}\n")
  expect counted(compare([(name, ours)], [(name, calls("add", 9).join("\n"))])).ends_with("9+0/9")
}

test "renamed Python is found, though a dict's value was moved to a line of its own" {
  ours = calls("put", 4).map(call => "\{{call}:\n'''select 1'''}\n")
  theirs = calls("add", 4).map(call => "\{{call}: '''select 1'''}\n")
  expect counted(compare([("a.py", ours.join(""))], [("b.py", theirs.join(""))])) == "8+0/8 4+0/4"
}

test "a renamed copy is found when its literals hold its names" {
  (name, line) =
    each(("a.sh", `cp "$source" "$backups/LINE"`), ("a.py", `print(f"{source} is in row LINE")`))

  theirs = List.filled_by(9, number => line.replace("LINE", "{number}")).join("\n")
  all = compare([(name, theirs.replace("source", "file"))], [(name, theirs)])
  expect counted(all) == "9+0/9 9+0/9" and all.passages[0].kind() is :renamed
}

// How a text is listed when ours has `name` for each @, and theirs has `old_name`.
fn listed_as_renamed(extension: Str, text: Str, name: Str, old_name: Str) -> List<Text> {
  ours = text.replace("@", name)
  listed(compare([("a.{extension}", ours)], [("b.{extension}", text.replace("@", old_name))]))
}

test "a variable can be renamed though it's spelled like the prefix of Python's bytes" {
  text = """
    def escape(@):
        @ = @.replace(b"&", b"&amp;")
        @ = @.replace(b"<", b"&lt;")
        @ = @.replace(b">", b"&gt;")
        @ = @.replace(b"'", b"&apos;")
        @ = @.replace(b"\\t", b"&#9;")
        return @
    """
  expect listed_as_renamed("py", text, "data", "b") == ["100 renamed a.py:1-7 b.py:1-7"]
}

test "a variable can be renamed though it's spelled like the prefix of Rust's bytes" {
  text = """
    fn digit(@: u8) -> Option<u8> \{
        match @ \{
            b'0'..=b'9' => Some(@ - b'0'),
            b'a'..=b'f' => Some(@ - b'a' + 10),
            b'A'..=b'F' => Some(@ - b'A' + 10),
            _ => None,
        }
    }
    """
  expect listed_as_renamed("rs", text, "byte", "b") == ["97 renamed a.rs:1-8 b.rs:1-8"]
}

test "a variable can be renamed though it's spelled like the suffix of C's floats" {
  text = """
    float ease(float @) \{
        if (@ < 0.f) return 0.f;
        if (@ > 1.f) return 1.f;
        if (@ < .5f) return 2.f * @ * @;
        return 1.f - 2.f * (1.f - @) * (1.f - @);
    }
    """
  expect listed_as_renamed("c", text, "t", "f") == ["75 renamed a.c:1-6 b.c:1-6"]
}

test "a renamed copy is found when Perl's literals follow a reference" {
  text = """
    sub show \{
        my ($NAME) = @_;
        print "Name: $$NAME\{name}\\n";
        print "Mail: $$NAME\{mail}\\n";
        print "Age: $$NAME\{age}\\n" if $$NAME\{age} > 17;
        return "$$NAME\{name} <$$NAME\{mail}>";
    }
    """
  all = compare([("a.pl", text.replace("NAME", "r"))], [("b.pl", text.replace("NAME", "row"))])
  expect listed(all) == ["82 renamed a.pl:1-7 b.pl:1-7"]
}

test "a renamed copy is found when Rust's literals give a width" {
  text = """
    fn show(row: &Row, @: usize) \{
        println!("\{:<@$}|", row.name);
        println!("\{:>@$}|", row.total);
        println!("\{:^@$}|", row.note);
        println!("\{:-<@$}+", "");
    }
    """
  expect listed_as_renamed("rs", text, "cols", "width") == ["86 renamed a.rs:1-6 b.rs:1-6"]
}

test "a renamed copy is found when Kotlin's literals have a dollar sign before a name" {
  text = """
    fun bill(@: Int) \{
        println("Net: $$@")
        println("Tax: $$\{@ / 5}")
        if (@ > 100) println("Saved: $$\{@ / 10}")
        println("Due: $$\{@ + @ / 5}")
    }
    """
  expect listed_as_renamed("kt", text, "cost", "price") == ["69 renamed a.kt:1-6 b.kt:1-6"]
}

fn listed_with_other_fields(extension: Str, text: Str) -> List<Text> {
  ours = text.replace("name", "title").replace("email", "address").replace("age", "years")
  listed(compare([("a.{extension}", ours)], [("b.{extension}", text)]))
}

test "a renamed copy is found when PHP's literals hold a field" {
  text = """
    <?php
    function label($user) \{
        echo "Name: $user->name\\n";
        echo "Mail: $user->email\\n";
        if ($user->age > 17) \{
            echo "Age: $user->age\\n";
        }
        log_line("sent to $user->email");
        return "$user->name <$user->email>";
    }
    """
  expect listed_with_other_fields("php", text) == ["91 renamed a.php:1-10 b.php:1-10"]
}

test "a renamed copy is found when Groovy's literals hold a field, which Kotlin's only print" {
  text = """
    def label(user) \{
        println "Name: $user.name"
        println "Mail: $user.email"
        if (user.age > 17) \{
            println "Age: $user.age"
        }
        logLine("sent to $user.email")
        return "$user.name <$user.email>"
    }
    """
  expect listed_with_other_fields("groovy", text) == ["68 renamed a.groovy:1-9 b.groovy:1-9"]
  expect listed_with_other_fields("kt", text) == []
}

test "a query is found when it's given MySQL's comments, or nested ones" {
  comment = each(" # why", " ##", " /* a /* b */ c */", " /* a /* b */")
  ours = samples.query.lines().map(line => line + comment).join("\n")
  expect listed(compare([("a.sql", ours)], [("b.sql", samples.query)]))
    == ["67 identical a.sql:1-7 b.sql:1-7"]
}

test "a # that begins a table's name or an operator hides none of a query" {
  text = samples.query.replace("customers", "#customers").replace("o.state", "o.doc #>> o.path")
  ours = text.replace("c.", "k.").replace(" c\n", " k\n").replace("o.", "r.").replace(" o ", " r ")
  expect listed(compare([("a.sql", ours)], [("b.sql", text)])) == ["74 renamed a.sql:1-7 b.sql:1-7"]
}
