// Each language's comments and literals. The first that fits is used, so `"""` has to come before
// `"`.
import ./enclosure {
  Enclosure, Fields, block_comment, character, hole, line_comment, nesting_comment, paragraph,
  plain, quotes, raw_quotes, sigil, tagged,
}

const slash_comments: List<Enclosure> = [line_comment("//"), block_comment("/*", "*/")]

const nesting_comments: List<Enclosure> = [line_comment("//"), nesting_comment("/*", "*/")]

const hash_comment = Enclosure { ..line_comment("#"), place: :outside_holes }
const long_brackets = tagged("[", ascii_set("="), "[", "]TAG]")

fn long_comment(mark: Str) -> Enclosure {
  Enclosure { ..long_brackets, open: "{mark}[", role: :comment }
}

const string = quotes(`"`, :line)
const single = quotes("'", :line)
const block = quotes(`"""`, :file)
const raw_block = raw_quotes(`"""`, :file)
const single_block = quotes("'''", :file)
const all_quotes: List<Enclosure> = [block, single_block, string, single]
const hashes = ascii_set("#")

// The ways to put code in a literal.
const dollars = dollars_with(none)
const braces: List<Enclosure> = [plain("\{\{", :literal), hole("\{", :braces)]
const substitution = hole("$(", :parentheses)

// For languages in which two dollar signs are an escape, or the process's id.
const paired_dollars: List<Enclosure> = [plain("$$", :literal)] + dollars

const packages = Fields { marks: ["::"], repeats: true }
const qualified_dollars = dollars_with(packages) + [sigil("$::", packages)]

fn dollars_with(fields: Fields?) -> List<Enclosure> { [hole("$\{", :braces), sigil("$", fields)] }

// Each of these literals after each prefix, and then by itself.
fn prefixed(literals: [Enclosure], prefixes: Str) -> List<Enclosure> {
  literals.flat_map(each => each.after(prefixes)) + literals
}

// The openings of literals that choose their own marks, as `qw(` does. The rest is read as code.
fn unquoted(prefixes: Str) -> List<Enclosure> {
  "( [ \{ < / | !".words().list().flat_map(mark => plain(mark, :literal).after(prefixes))
}

// A word after a string is a macro, unless it's made of `suffix`.
pub fn c(suffix: [Ascii] = "") -> List<Enclosure> {
  tag = ascii_set_where(byte => byte > ' ' and byte is not '(' | ')' | '\\')
  slash_comments
    + tagged(`"`, tag, "(", `)TAG"`).before(suffix).after("R LR uR UR u8R")
    + prefixed([string.before(suffix), character], "L u U u8")
}

pub fn cpp() -> List<Enclosure> { c("sv") }

pub fn groovy() -> List<Enclosure> {
  paths = dollars_with(Fields { marks: ["."], repeats: true })
  slash_comments + [block.holding(paths), single_block, string.holding(paths), single]
}

pub fn cs() -> List<Enclosure> {
  verbatim = raw_quotes(`"`, :file).holding([plain(`""`, :literal)])
  slash_comments
    + verbatim.before("uU8").after("@")
    + verbatim.holding(braces).after("$@ @$")
    + raw_block.after("$$")
    + [raw_block, string].flat_map(each => each.holding(braces).after("$"))
    + [raw_block.before("uU8"), string.before("uU8"), character]
}

pub fn kotlin() -> List<Enclosure> {
  nesting_comments + [raw_block.holding(dollars), string.holding(dollars), character]
}

pub fn scala() -> List<Enclosure> {
  nesting_comments
    + [raw_block, string].flat_map(each => each.holding(paired_dollars).after("s f raw"))
    + [raw_block, string, character]
}

pub fn swift() -> List<Enclosure> {
  raw_strings = [`"""`, `"`].map(mark => tagged("#", hashes, mark, "{mark}#TAG"))
  nesting_comments
    + raw_strings.map(each => Enclosure { ..each, place: :outside_holes })
    + [block, string].map(each => each.holding([hole(`\(`, :parentheses)]))
}

// Any literal may be a format, and only a name can be put in one.
pub fn rust() -> List<Enclosure> {
  format = Enclosure { open: "\{", kind: :format, role: :literal }
  names = [plain("\{\{", :literal), format, sigil("\{")]
  nesting_comments
    + tagged("", hashes, `"`, `"TAG`).holding(names).after("r br cr")
    + prefixed([quotes(`"`, :file).holding(names)], "b c")
    + prefixed([character], "b")
    + [plain("r#", :literal)]
}

pub fn js() -> List<Enclosure> {
  class = Enclosure { ..quotes("]", :line), open: "[" }
  pattern = Enclosure { ..quotes("/", :line), place: :operand }.holding([class]).before("dgimsuvy")
  slash_comments + [quotes("`", :file).holding([hole("$\{", :braces)]), pattern, string, single]
}

pub fn dart() -> List<Enclosure> {
  raw_strings = [
    raw_block,
    raw_quotes("'''", :file),
    raw_quotes(`"`, :line),
    raw_quotes("'", :line),
  ]
  nesting_comments
    + all_quotes.map(each => each.holding(dollars))
    + raw_strings.flat_map(each => each.after("r"))
}

pub fn php() -> List<Enclosure> {
  variables = dollars_with(Fields { marks: ["->", "?->"], repeats: false }) + [hole("\{$", :braces)]
  slash_comments
    + [plain("#[", :code), hash_comment, quotes("`", :file).holding(variables)]
    + prefixed([single, string.holding(variables)], "b B")
}

pub fn python() -> List<Enclosure> {
  docstrings = [block, single_block].map(each => Enclosure { ..each, role: :docstring })

  // A backslash doesn't escape a brace.
  fields = braces + [plain(`\{{`, :literal)]
  formats = "f F fr fR Fr FR rf rF Rf RF t T tr tR Tr TR rt rT Rt RT"
  [hash_comment]
    + prefixed(docstrings + [string, single], "r u R U")
    + all_quotes.flat_map(each => each.after("b B br bR Br BR rb rB Rb RB ur uR Ur UR"))
    + all_quotes.flat_map(each => each.holding(fields).after(formats))
}

pub fn shell() -> List<Enclosure> {
  expansion = hole("$\{", :braces, has_escapes: true)
  [
    plain("$#", :code),
    expansion,
    hash_comment,
    string.holding(paired_dollars + [substitution]),
    single,
  ]
}

pub fn perl() -> List<Enclosure> {
  // After one of these, `q` or `s` is a name.
  names = "$ @ % & -> ::".words().map(mark => sigil(mark))
  arrays = [
    sigil("@", packages),
    sigil("$#", packages),
    hole("$#\{", :braces),
    hole("@\{[", :braces),
  ]
  "pod head over item begin for encoding".words().map(command => paragraph("={command}", "=cut"))
    + names
    + unquoted("q qq qw qx qr m s tr y")
    + [plain("$#", :code), hash_comment, string.holding(qualified_dollars + arrays), single]
}

pub fn ruby() -> List<Enclosure> {
  variables = [hole("#\{", :braces), sigil("#@"), sigil("#@@"), sigil("#$")]
  [paragraph("=begin", "=end"), hash_comment, string.holding(variables), single]
    + unquoted("%q %Q %w %W %i %I %r %s %x").map(each => Enclosure { ..each, place: :operand })
}

pub fn make() -> List<Enclosure> {
  variables = paired_dollars + [substitution]
  [hash_comment, string.holding(variables), single.holding(variables)]
}

pub fn java() -> List<Enclosure> { slash_comments + [block, string, character] }

pub fn go() -> List<Enclosure> { slash_comments + [raw_quotes("`", :file), string, character] }

pub fn r() -> List<Enclosure> { [hash_comment] + prefixed([string, single], "r R") }

pub fn tcl() -> List<Enclosure> { [hash_comment, string.holding(qualified_dollars), single] }

pub fn cmake() -> List<Enclosure> {
  [long_comment("#"), hash_comment, string.holding(dollars), single]
}

pub fn lua() -> List<Enclosure> {
  [long_comment("--"), line_comment("--"), long_brackets, string, single]
}

// A file doesn't say its dialect. MySQL has # comments, but elsewhere # begins a table's name or an
// operator. PostgreSQL's comments nest, and MySQL's don't.
pub fn sql() -> List<Enclosure> {
  flat = block_comment("/*", "*/")
  [
    line_comment("--"),
    Enclosure { ..line_comment("#"), place: :before_blank },
    nesting_comment("/*", "*/", fallback: Box.of(flat)),
  ]
    + single.after("e E")
    + prefixed(
      [raw_quotes("'", :line)],
      "b B n N x X r R q Q nq NQ u& U& _binary _latin1 _utf8 _utf8mb4",
    )
}
