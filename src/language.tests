// A word that's special only in some other language is an ordinary name.
import ./evidence { Evidence }
import ./samples { compare, counted, listed, mix }

test "a copy is found when a name became an everyday word" {
  (ours, theirs, word) = each(
    ("Mix.java", "Hash.java", "val"),
    ("Mix.java", "Hash.java", "in"),
    ("Mix.java", "Hash.java", "object"),
    ("mix.c", "hash.c", "new"),
    ("mix.cpp", "mix.c", "v"),
  )

  all = compare([(ours, mix.replace("value", word))], [(theirs, mix)])
  expect listed(all) == ["58 renamed {ours}:1-9 {theirs}:1-9"] and counted(all) == "9+0/9 9+0/9"
  passage = all.passages[0]
  expect Evidence.of(all, passage).renamings(passage.matches[0]) == [(word, "value")]
}

test "a C name that C++ reserves can be changed on the way there" {
  name = each("a.c", "a.h")
  all = compare([(name, mix.replace("value", "new"))], [("b.cpp", mix)])
  expect listed(all) == ["58 renamed {name}:1-9 b.cpp:1-9"]
}

test "a keyword isn't renamed, even where the other language has no such word" {
  (ours, theirs) = each(("a.c", "b.c"), ("a.c", "b.js"), ("a.js", "b.c"))
  all = compare([(ours, mix)], [(theirs, mix.replace("int", "long"))])

  // That's what follows the last `int`.
  expect listed(all) == ["50 identical {ours}:1-9 {theirs}:1-9"]
}

test "a word that only one language reserves doesn't make a copy renamed" {
  expect listed(compare([("a.c", mix)], [("b.js", mix)])) == ["58 identical a.c:1-9 b.js:1-9"]
}

test "renamed text is boilerplate in many files, whichever of its words they reserve" {
  text = "{List.filled_by(13, line => "int value = {line};").join("\n")}"
  (count, lines) = each((7, "0+13/13 0+91/91"), (6, "13+0/13 78+0/78"))
  names = List.filled_by(count, number => "{number}.js")
  all = compare([("a.c", text.replace("value", "v"))], names.map(name => (name[..], text[..])))
  expect counted(all) == lines
}

test "an edited table of data is found in code" {
  rows = List.filled_by(16, row => "[{row}, true, null],\n").join("")
  all = compare([("a.json", rows.replace("[4,", "[44,").replace("[10,", "[99,"))], [("b.js", rows)])
  expect listed(all) == ["126 edited a.json:1-16 b.js:1-16"]
}

test "prose has no names to change" {
  expect compare([("a.txt", mix.replace("value", "v"))], [("b.txt", mix)]).passages.is_empty()
}

// These come from each language's own reference, and not from language.stet.
const c_reference =
  "auto bool break case char const continue default do double else enum extern false float "
    + "for goto if inline int long nullptr register restrict return short signed sizeof static "
    + "struct switch true typedef typeof union unsigned void volatile while NULL define elif "
    + "endif ifdef ifndef include pragma undef"

const java_reference =
  "abstract assert boolean break byte case catch char class const continue default do "
    + "double else enum extends false final finally float for goto if implements import "
    + "instanceof int interface long native new null package private protected public return "
    + "short static super switch synchronized this throw throws transient true try void "
    + "volatile while"

// Some extensions, and the keywords, built-in types and constants of their language.
const references: List<(Text, Text)> = [
  ("c h inc m y l", c_reference),
  (
    "cc cpp cxx hh hpp hxx ipp mm cu",
    c_reference
      + " and catch class constexpr delete explicit friend mutable namespace new not operator or "
      + "private protected public template this throw try typename using virtual",
  ),
  ("java", java_reference),
  ("groovy", java_reference + " as def in trait"),
  (
    "cs",
    "abstract as base bool break byte case catch char class const continue default delegate "
      + "do double else enum event extern false finally float for foreach goto if in int "
      + "interface internal is lock long namespace new null object operator out override params "
      + "private protected public ref return short sizeof static string struct switch this throw "
      + "true try typeof uint using virtual void volatile while",
  ),
  (
    "kt kts",
    "abstract as break catch class const continue do else enum false final finally for fun if "
      + "import in inline interface is null object operator override package private protected "
      + "public return super this throw true try val var when while",
  ),
  (
    "scala",
    "abstract case catch class def do else enum extends false final finally for if implicit "
      + "import lazy match new null object override package private protected return super then "
      + "this throw trait true try type val var while with yield",
  ),
  (
    "swift",
    "as break case catch class continue default defer do else enum extension false final for "
      + "func guard if import in init is let nil operator override private protocol public repeat "
      + "return self static struct super switch throw throws true try var where while",
  ),
  (
    "go",
    "bool break byte case chan const continue default defer else error fallthrough false "
      + "float64 for func go goto if import int int32 int64 interface map nil package range "
      + "return select string struct switch true type uint uint32 uint64 var",
  ),
  (
    "rs",
    "as async await bool break const continue crate dyn else enum extern f64 false fn for i32 "
      + "i64 if impl in let loop match mod move mut pub ref return self static str struct super "
      + "trait true type u32 u64 u8 unsafe use usize where while Err None Ok Self Some",
  ),
  (
    "js jsx mjs cjs ts tsx",
    "async await break case catch class const continue default delete do else enum export "
      + "extends false finally for function if import in instanceof interface let new null return "
      + "static super switch this throw true try typeof undefined var void while with yield",
  ),
  (
    "dart",
    "assert async await break case catch class const continue default do else enum export "
      + "extends false final finally for if import in interface is new null rethrow return static "
      + "super switch this throw true try var void while with yield",
  ),
  (
    "php",
    "and as break case catch class const continue default do echo else elseif extends false "
      + "final finally fn for foreach function if instanceof interface new null or return static "
      + "switch this throw true try use var void while yield",
  ),
  (
    "py pyi pyx",
    "and as assert async await break class continue def del elif else except finally for from "
      + "global if import in is lambda nonlocal not or pass raise return try while with yield "
      + "False None True",
  ),
  (
    "sh bash zsh",
    "break case continue do done elif else esac false fi for function if in local return "
      + "select then true until while",
  ),
  (
    "pl pm",
    "and continue do else elsif for foreach if last local my next not or our package return "
      + "sub unless until use while",
  ),
  (
    "rb",
    "and begin break case class def do else elsif end ensure false for if in module next nil "
      + "not or rescue return self super then true unless until when while yield",
  ),
  ("r", "break else for function if in next repeat return while FALSE NULL TRUE"),
  ("tcl", "break continue else elseif for foreach if proc return set switch then while"),
  ("cmake", "break continue else elseif endif foreach function if macro return while"),
  ("mk", "define else endef endif foreach if ifdef ifeq include"),
  (
    "lua",
    "and break do else elseif end false for function goto if in local nil not or repeat "
      + "return then true until while",
  ),
  (
    "sql psql pgsql",
    "all alter and as asc begin between by case continue create declare default delete desc "
      + "distinct drop else end exists for foreign from function group having if in index inner "
      + "insert int integer into is join key left like limit not null on or order outer primary "
      + "references return returns select set table text then union unique update values varchar "
      + "view when where while with",
  ),
]

// Each extension that has names, with its language's own words.
fn own_words() -> Map<Text, List<Text>> {
  var words = Map<Text, List<Text>>()
  for (extensions, own) in references {
    for extension in extensions.words() { words[extension] = word_list(own) }
  }

  words
}

fn special_anywhere() -> List<Text> {
  fixed = (known + [other_code]).flat_map(each => each.keywords.keys())
  Set.of(fixed + own_words().values().flat_map(words => words)).keys()
}

// A program that uses each of these words, on a line of its own.
fn program(words: [Text]) -> Text {
  List.filled_by(words.size, at => "{words[at]} = {at};\n").join("")
}

fn is_one_renamed_copy(our_name: Str, ours: [Text], their_name: Str, theirs: [Text]) -> Bool {
  listed(compare([(our_name, program(ours))], [(their_name, program(theirs))]))
    == ["{4 * ours.size} renamed {our_name}:1-{ours.size} {their_name}:1-{ours.size}"]
}

test "there's a reference for each language that the viewer knows" {
  extensions = known.filter(each => each.has_names).flat_map(each => each.extensions)
  expect extensions.sorted() == own_words().keys().sorted()
}

test "in each language, a name can become any word but that language's own" {
  words = special_anywhere()
  var missed = List<Text>()
  for extension, own in own_words() {
    name = "a.{extension}"
    ignores_case = of_file(name).ignores_keyword_case
    foreign =
      words.filter(word => not own.has(if ignores_case { word.lower_ascii() } else { word }))
    plain = foreign.map(word => "my_{word}")
    if not (is_one_renamed_copy(name, foreign, name, plain)
        and is_one_renamed_copy(name, plain, name, foreign)) {
      missed.push(extension)
    }
  }

  expect missed == []
}

test "between related languages, a renamed copy is found whatever words it keeps" {
  family = word_list(each("c h cpp m cu java groovy cs kt scala swift", "js ts dart php"))
  kept = special_anywhere()
  for ours in family {
    for theirs in family {
      expect is_one_renamed_copy("a.{ours}", kept + ["x"], "b.{theirs}", kept + ["y"])
    }
  }
}
