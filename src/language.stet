// What we need to know about a programming language in order to break it into symbols: how its
// comments and literals are written, and which of its words can't be renamed.
import ./enclosure { Enclosure }
import ./numbers { Numbers }
import ./renaming { Class }
import ./syntax

pub data Language {
  extensions: List<Text>,
  // For each byte, those that open with it. Python has over a hundred, with their prefixes.
  enclosures: List<List<Enclosure>>,
  keywords: Set<Text>,
  numbers: Numbers,
  ignores_keyword_case: Bool = false,
  // Any sentence is a "renaming" of any other that's as long, so prose has no names.
  has_names: Bool = true,
}

// The word is one of code, and not of a comment or a literal.
pub fn Language.class_of(self, word: Str) -> Class {
  is_keyword = if @ignores_keyword_case {
    @keywords.has(word.lower_ascii())
  } else {
    @keywords.has(word)
  }

  if is_keyword { return :keyword }
  if @has_names and not word[0].is_digit() { :name } else { :fixed }
}

// Chooses a language by the extension of the file's name.
pub fn of_file(path: Str) -> read Language {
  (folder, base) = path.cut_last('/')
  (_, some(written)) = (base else folder).cut_last('.') else return prose
  extension = written.lower_ascii()
  known.first_where(language => language.extensions.has(extension)) else other_code
}

fn word_list(words: Str) -> List<Text> {
  var list = List<Text>()
  for word in words.words() { list.push(word) }
  list
}

fn code(
  extensions: Str,
  enclosures: [Enclosure],
  keywords: Str,
  take numbers: Numbers = Numbers(),
) -> Language {
  Language {
    extensions: word_list(extensions),
    enclosures: List.filled_by(256, byte => enclosures.filter(each => each.open[0] == byte)),
    keywords: Set.of(word_list(keywords)),
    numbers,
  }
}

// A language lists only its own words, since a copy is missed if a name was changed to one of them.
// Related languages needn't agree, since a keyword matches a name that's spelled like it.
const control_words = "if else for while break continue return "

const c_words = control_words
  + "do switch case default goto sizeof typedef struct union enum static extern const volatile "
  + "inline register void char short int long float double signed unsigned bool true false NULL "
  + "nullptr auto include define undef ifdef ifndef elif endif pragma "

const cpp_words = c_words
  + "class public private protected virtual template typename namespace using new delete this "
  + "operator try catch throw "

const java_words = control_words
  + "do switch case default goto enum static const volatile void char short int long float double "
  + "true false class public private protected new this try catch throw package import interface "
  + "extends implements final abstract throws finally null super instanceof synchronized boolean "
  + "byte "

const c_suffixes = "f l d bf df dd dl i j "
const c_numbers = Numbers(exponents: "e p", suffixes: c_suffixes)
const cpp_numbers = Numbers(exponents: "e p", suffixes: c_suffixes + "h min s ms us ns il")

// Its keywords let a table of data match the same table in code.
const prose = Language {
  ..code(
    "txt md rst adoc tex html htm xml sgml svg json yaml yml toml csv tsv lock po",
    [],
    "true false null",
  ),
  has_names: false,
}

// For a file whose extension we don't know.
const other_code = code(
  "",
  syntax.cpp(),
  cpp_words + "fn func function def let var pub import type match in and or not then end",
  cpp_numbers,
)

const known: List<Language> = [
  prose,
  // A header may be C or C++. It's read as C, which leaves more words free to be names.
  code("c h inc m y l", syntax.c(), c_words, c_numbers),
  code("cc cpp cxx hh hpp hxx ipp mm cu", syntax.cpp(), cpp_words, cpp_numbers),
  code("java", syntax.java(), java_words, Numbers(exponents: "e p", suffixes: "f d")),
  code("groovy", syntax.groovy(), java_words + "def in"),
  code(
    "cs",
    syntax.cs(),
    control_words
      + "do switch case default goto sizeof struct enum static extern const volatile void char "
      + "short int long float double bool true false class public private protected virtual "
      + "namespace using new this operator try catch throw interface abstract finally null byte "
      + "override object in",
  ),
  code(
    "kt kts",
    syntax.kotlin(),
    control_words
      + "do enum const inline true false class public private protected this operator try catch "
      + "throw package import interface final abstract finally null super fun val var when "
      + "override object in",
  ),
  code(
    "scala",
    syntax.scala(),
    "if else for while return do case enum true false class private protected new this try "
      + "catch throw package import extends final abstract finally null super def val var "
      + "override object",
  ),
  code(
    "swift",
    syntax.swift(),
    control_words
      + "do switch case default struct enum static true false class public private operator try "
      + "catch throw import final throws super func var let override in",
    Numbers(exponents: "p"),
  ),
  code(
    "go",
    syntax.go(),
    "if else for break continue return case chan const default defer fallthrough func go goto "
      + "import interface map package range select struct switch type var nil true false bool "
      + "byte error string int int32 int64 uint uint32 uint64 float64",
    Numbers(exponents: "e p", suffixes: "i"),
  ),
  code(
    "rs",
    syntax.rust(),
    control_words
      + "as async await const crate dyn enum extern false fn impl in let loop match mod move mut "
      + "pub ref self Self static struct super trait true type unsafe use where bool str usize u8 "
      + "u32 u64 i32 i64 f64 Some None Ok Err",
  ),
  code(
    "js jsx mjs cjs ts tsx",
    syntax.js(),
    control_words
      + "async await case catch class const default delete do export extends false finally "
      + "function import in instanceof interface let new null static super switch this throw true "
      + "try typeof undefined var void yield",
    Numbers(exponents: "e"),
  ),
  code(
    "dart",
    syntax.dart(),
    control_words
      + "async await case catch class const default do export extends false finally import in "
      + "interface new null static super switch this throw true try var void yield",
  ),
  code(
    "php",
    syntax.php(),
    control_words
      + "case catch class const default do extends false finally function instanceof interface "
      + "new null static switch this throw true try var void yield",
    Numbers(exponents: "e"),
  ),
  code(
    "py pyi pyx",
    syntax.python(),
    control_words
      + "False None True and as assert async await class def del elif except finally from global "
      + "import in is lambda nonlocal not or pass raise try with yield",
    Numbers(exponents: "e", suffixes: "j"),
  ),
  code(
    "sh bash zsh",
    syntax.shell(),
    control_words + "case do done elif esac false fi function in local then true until",
  ),
  code(
    "pl pm",
    syntax.perl(),
    "if else for while continue return do elsif foreach local my next sub unless until use",
    Numbers(exponents: "e"),
  ),
  code(
    "rb",
    syntax.ruby(),
    "if else for while break return begin case class def do elsif end false in module next "
      + "nil rescue self then true unless until when",
  ),
  code(
    "r",
    syntax.r(),
    "if else for while break return function in next",
    Numbers(exponents: "e p", suffixes: "l i"),
  ),
  code("tcl", syntax.tcl(), control_words + "foreach then", Numbers(exponents: "e")),
  code("cmake", syntax.cmake(), "if else while break continue return foreach function"),
  code("mk", syntax.make(), "if else foreach"),
  code(
    "lua",
    syntax.lua(),
    "if else for while break return and do elseif end false function in local nil not or "
      + "repeat then true until",
    Numbers(exponents: "e p"),
  ),
  Language {
    ..code(
      "sql psql pgsql",
      syntax.sql(),
      "if else for while continue return "
        + "all alter and as asc begin between by case create declare default delete desc "
        + "distinct drop end exists foreign from function group having in index inner insert int "
        + "integer into is join key left like limit not null on or order outer primary "
        + "references returns select set table text then union unique update values varchar "
        + "view when where with",
      Numbers(exponents: "e", suffixes: "f d"),
    ),
    ignores_keyword_case: true,
  },
]
