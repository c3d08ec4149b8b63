// The two sets of files, as symbols.
import ./language
import ./lexer { LayerKind }
import ./renaming { Symbol }
import ./span { Span }

// A name has a slash after each of its folders.
pub data Source { name: Text, text: Text }

// A set's files are laid end to end along its axis, and this one begins at `first_line`.
pub data File { name: Text, text: Text, first_line: Size, line_count: Size }

// The code of one file, its comments or all of it. A match is a part of one layer on each side,
// which is why it can't run into another file.
pub data Layer {
  file: Size,
  kind: LayerKind,
  symbols: List<Symbol>,
  lines: List<u32>,      // each symbol's line on the axis
  positions: List<u32>,  // where each symbol is in the file's verbatim layer
}

// The symbols that lie in a run of the file's verbatim layer.
pub fn Layer.within(self, start: Size, size: Size) -> Span {
  Span {
    start: @positions.partition_point(position => position < start),
    end: @positions.partition_point(position => position < start + size),
  }
}

// The files are sorted by name, which keeps each folder's files together. Each has a layer of each
// kind, in turn.
pub data Corpus { files: List<File> = [], layers: List<Layer> = [], line_count: Size = 0 }

// Returns our corpus and theirs, which number their symbols alike.
pub fn pair(take ours: List<Source>, take theirs: List<Source>) -> (Corpus, Corpus) {
  var spellings = Map<Text, Size>()
  (build(ours, edit spellings), build(theirs, edit spellings))
}

fn build(take sources: List<Source>, edit spellings: Map<Text, Size>) -> Corpus {
  sources.sort_by(source => source.name[..])
  var built = Corpus {}
  for source in take sources { built.add(source, edit spellings) }
  built
}

fn Corpus.add(edit self, take source: Source, edit spellings: Map<Text, Size>) {
  Source { name, text } = take source
  tokens = lexer.split(text, language.of_file(name))
  var spelled = List<Size>()
  for token in tokens.verbatim {
    unused = spellings.size
    spelled.push(spellings.get_or_insert(text[token.start..token.end], unused))
  }

  for kind in LayerKind.all {
    held = tokens.layer(kind)
    @layers.push(Layer {
      file: @files.size,
      kind,
      symbols: held.map(token => renaming.symbol_for(spelled[token.position], token.class)),
      lines: held.map(token => u32(@line_count + token.line)),
      positions: held.map(token => token.position),
    })
  }

  line_count = text.count("\n") + Int(not text.is_empty() and not text.ends_with("\n"))
  @files.push(File { name, text, first_line: @line_count, line_count })
  @line_count += line_count
}

// The number of one of a file's layers.
pub fn layer_of(file: Size, kind: LayerKind) -> Size { file * LayerKind.all.size + Int(kind) }

pub fn Corpus.layers_of(self, file: Size) -> [Layer] {
  @layers[file * LayerKind.all.size..][..LayerKind.all.size]
}

pub fn Corpus.file_of(self, layer: Size) -> read File { @files[@layers[layer].file] }
