// The two sets of files, as symbols.
import ./characters
import ./language
import ./lexer { LayerKind, Token }
import ./renaming { Symbol }
import ./ruling { Ruling }
import ./span { Span }

// A name has a slash after each of its folders.
pub data Source { name: Text, text: Text }

// A set's files are laid end to end along its axis, and this one begins at `first_line`.
pub data File { name: Text, text: Text, first_line: Size, line_count: Size }

pub fn File.own_lines(self, on_axis: Span) -> Span {
  Span { start: on_axis.start - @first_line, end: on_axis.end - @first_line }
}

// The code of one file, its comments or all of it. A match is a part of one layer on each side,
// which is why it can't run into another file.
pub data Layer {
  file: Size,
  kind: LayerKind,
  symbols: List<Symbol>,
  // The same with each keyword in lower case, if this is code whose keywords can have any case.
  caseless: List<Symbol>?,
  lines: List<u32>,      // each symbol's line on the axis
  positions: List<u32>,  // where each symbol is in the file's verbatim layer
  ruling: Ruling,
  // What each symbol was made from. Only proofs keep these, to save memory.
  tokens: ProofOnly<List<Token>>,
}

// Two layers are compared without the case of their keywords only if both allow that.
pub fn ignore_case(one: Layer, other: Layer) -> Bool {
  one.caseless is not none and other.caseless is not none
}

pub fn Layer.compared(self, ignores_case: Bool) -> [Symbol] {
  if ignores_case and @caseless is some(caseless) { caseless } else { @symbols }
}

// It has a symbol for each of the lexer's tokens, with that token's class, position and line, and
// that line is one of this file's.
pub spec fn is_layer_of(layer: Layer, file: File) -> Bool {
  size = layer.tokens.size
  layer.symbols.size == size
    and layer.compared(true).size == size
    and (layer.caseless is not none)
      == (layer.kind is :code and language.of_file(file.name).ignores_keyword_case)
    and layer.lines.size == size
    and layer.positions.size == size
    and (if lexer.split(file.text, language.of_file(file.name)) returns tokens {
      layer.tokens == tokens.layer(layer.kind)
    })
    and lexer.go_down(layer.tokens)
    and every at, token in layer.tokens {
      lexer.is_token_of(token, file.text)
        and layer.symbols[at] % 4 == token.class.bits
        and layer.compared(true)[at] % 4 == token.class.bits
        and layer.positions[at] == token.position
        and layer.lines[at] == file.first_line + token.line
        and token.line < file.line_count
    }
}

// The symbols that lie in a run of the file's verbatim layer.
pub fn Layer.within(self, start: Size, size: Size) -> Span {
  Span {
    start: @positions.partition_point(position => position < start),
    end: @positions.partition_point(position => position < start + size),
  }
}

// The files are sorted by name, which keeps each folder's files together. Each has a layer of each
// kind, in turn.
pub type Corpus {
  pub readonly files: List<File> = [],
  pub readonly layers: List<Layer> = [],
  pub readonly line_count: Size = 0,
}
  claim @layers.size == 3 * @files.size
  claim every at, layer in @layers { layer.file == at / 3 and Int(layer.kind) == at % 3 }
  claim every layer in @layers {
    layer.file < @files.size and is_layer_of(layer, @files[layer.file])
  }
  // No line of the axis is in two files.
  claim every at, file in @files {
    file.first_line + file.line_count <= @line_count and every later in at + 1..@files.size {
      file.first_line + file.line_count <= @files[later].first_line
    }
  }

// Its files are these sources, with none lost, added or changed.
pub spec fn Corpus.is_made_of(self, sources: [Source]) -> Bool {
  is_permutation(@sources(), sources)
}

spec fn Corpus.sources(self) -> [Source] {
  @files.map(file => Source { name: file.name, text: file.text })
}

// What's written in the file, where a layer has its symbol `at`.
pub spec fn Corpus.text_at(self, layer: Layer, at: Int, ignores_case: Bool) -> [u8] {
  file = @files.get(layer.file) else return []
  token = layer.tokens.get(at) else return []
  text_of(token, file.text, ignores_case and layer.caseless is not none)
}

spec fn text_of(token: Token, text: [u8], ignores_case: Bool) -> [u8] {
  written = token.text_in(text)
  if ignores_case and token.class is :keyword { lower_case(written) } else { written }
}

pub spec fn lower_case(word: [u8]) -> [u8] { word.map(byte => byte.lower_ascii()) }

// A symbol of one corpus has the same spelling as one of the other exactly when their text is
// equal.
pub spec fn are_numbered_alike(one: Corpus, other: Corpus) -> Bool {
  are_spelled_alike(one, other, false) and are_spelled_alike(one, other, true)
}

spec fn are_spelled_alike(one: Corpus, other: Corpus, ignores_case: Bool) -> Bool {
  every here in one.layers {
    every there in other.layers {
      every i, symbol in here.compared(ignores_case) {
        every j, second in there.compared(ignores_case) {
          (symbol / 4 == second / 4)
            == (one.text_at(here, i, ignores_case) == other.text_at(there, j, ignores_case))
        }
      }
    }
  }
}

// Numbers each spelling, in the order that they're first seen.
type Spellings { numbers: Map<Text, Size> = Map() }
  claim every at, entry in @numbers.entry_list() { entry.value == at }

spec fn Spellings.has(self, number: Int, text: [u8]) -> Bool {
  @numbers.entry_list().get(number) is some(entry) and entry.key.bytes == text
}

spec fn Spellings.extends(self, earlier: Spellings) -> Bool {
  earlier.numbers.entry_list().is_prefix_of(@numbers.entry_list())
}

spec fn Spellings.spells(self, side: Corpus) -> Bool {
  every layer in side.layers {
    (every at, symbol in layer.symbols { @has(symbol / 4, side.text_at(layer, at, false)) })
      and every at, symbol in layer.compared(true) {
        @has(symbol / 4, side.text_at(layer, at, true))
      }
  }
}

fn Spellings.number(edit self, text: Str) -> Size {
  claim @has(result, text) and @extends(old self)

  unused = @numbers.size
  @numbers.get_or_insert(text, unused)
}

// Returns our corpus and theirs.
pub fn pair(take ours: List<Source>, take theirs: List<Source>) -> (Corpus, Corpus) {
  claim result.0.is_made_of(old ours) and result.1.is_made_of(old theirs)
  claim are_numbered_alike(result.0, result.1)
  claim are_numbered_alike(result.0, result.0) and are_numbered_alike(result.1, result.1)

  var spellings = Spellings {}
  (build(ours, edit spellings), build(theirs, edit spellings))
}

fn build(take sources: List<Source>, edit spellings: Spellings) -> Corpus {
  claim result.is_made_of(old sources)
  claim spellings.spells(result) and spellings.extends(old spellings)

  sources.sort_by(source => source.name[..])
  var built = Corpus {}
  spec sorted = sources
  for done, source in take sources {
    invariant built.sources() == sorted[..done]

    built.add(source, edit spellings)
  }

  built
}

fn Corpus.add(edit self, take source: Source, edit spellings: Spellings) {
  claim @sources() == (old self).sources() + [old source]
  claim spellings.extends(old spellings)
  claim if (old spellings).spells(old self) { spellings.spells(self) }

  Source { name, text } = take source
  line_count = count_lines(text)
  file = File { name, text, first_line: @line_count, line_count }
  @layers.append(layers_from(file, @files.size, edit spellings))
  @files.push(file)
  @line_count += line_count
}

fn count_lines(text: [u8]) -> Size {
  claim every at in 0..text.size { lexer.line_at(text, at) < result }

  // A line break at the very end doesn't begin another line.
  if text.is_empty() { 0 } else { text[..text.size - 1].count(byte => byte == '\n') + 1 }
}

fn layers_from(file: File, number: Size, edit spellings: Spellings) -> List<Layer> {
  proved require every at in 0..file.text.size { lexer.line_at(file.text, at) < file.line_count }

  claim result.size == 3
  claim every at, layer in result {
    layer.file == number and Int(layer.kind) == at and is_layer_of(layer, file)
  }

  claim spellings.extends(old spellings)
  claim every layer in result {
    every at, token in layer.tokens {
      spellings.has(layer.symbols[at] / 4, token.text_in(file.text))
        and spellings.has(
          layer.compared(true)[at] / 4,
          text_of(token, file.text, layer.caseless is not none),
        )
    }
  }

  dialect = language.of_file(file.name)
  tokens = lexer.split(file.text, dialect)
  var spelled = List<Size>()
  for done, token in tokens.verbatim {
    invariant spelled.size == done and spellings.extends(old spellings)
    invariant every at, each in spelled {
      spellings.has(each, tokens.verbatim[at].text_in(file.text))
    }

    spelled.push(spellings.number(file.text[token.start..token.end]))
  }

  caseless: List<Symbol>? = if dialect.ignores_keyword_case {
    without_case(tokens.code, file.text, spelled, edit spellings)
  } else {
    none
  }

  var layers = List<Layer>()
  for kind in LayerKind.all {
    held = tokens.layer(kind)
    symbols = held.map(token => renaming.symbol_for(spelled[token.position], token.class))
    ruled = Ruling.of(symbols, at => characters.sort_at(file.text, held[at].start) is some(:mark))
    layers.push(Layer {
      file: number,
      kind,
      symbols,
      caseless: if kind is :code { caseless } else { none },
      lines: held.map(token => u32(file.first_line + token.line)),
      positions: held.map(token => token.position),
      ruling: ruled,
      tokens: proof_only(held),
    })
  }

  layers
}

// `spelled` has the spelling of each token of the file, as it's written.
fn without_case(
  code: [Token],
  text: Str,
  spelled: [Size],
  edit spellings: Spellings,
) -> List<Symbol> {
  proved require every token in code {
    spelled.get(token.position) is some(number) and spellings.has(number, token.text_in(text))
  }

  claim spellings.extends(old spellings) and result.size == code.size
  claim every at, symbol in result {
    symbol % 4 == code[at].class.bits and spellings.has(symbol / 4, text_of(code[at], text, true))
  }

  var symbols = List<Symbol>()
  for done, token in code {
    invariant symbols.size == done and spellings.extends(old spellings)

    number = if token.class is :keyword {
      spellings.number(text[token.start..token.end].lower_ascii())
    } else {
      spelled[token.position]
    }

    symbols.push(renaming.symbol_for(number, token.class))
  }

  symbols
}

// The number of one of a file's layers, by which passages and the search know it.
pub fn layer_of(file: Size, kind: LayerKind) -> Size { file * LayerKind.all.size + Int(kind) }

pub fn Corpus.layer(self, file: Size, kind: LayerKind) -> read Layer {
  @layers[layer_of(file, kind)]
}

pub fn Corpus.file_of(self, layer: Size) -> read File { @files[@layers[layer].file] }
