import ./corpus { Source }
import ./renaming

type Word = u8 where it < 4

test "the windows that are brought together all match" (words: List<Word>) {
  text = words.first_items(40).map(word => ["a", "b", "+", "0"][word]).join(" ")
  (ours, theirs) = corpus.pair([Source { name: "a.c", text }], [Source { name: "b.c", text }])
  (symbols, size) = (ours.layers[0].symbols, each(2, 3, 5))
  Sets.new(ours, theirs).each_shared(:in_shape, size, (here, there) => {
    for window in there {
      expect renaming.verify(
        symbols[here[0].place.at..][..size],
        symbols[window.place.at..][..size],
      )
    }
  })
}
