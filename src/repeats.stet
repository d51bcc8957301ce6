// Finds repeated runs of words that look worth making into phrases.
//
// Sorting the word positions by the words that follow puts each repeat's occurrences side by side.
// The repeats are then taken greedily, best first, and each covers its text, so that no byte is
// counted for two of them. The gains here are rough, and the learner measures the real ones.
import ./packet
import ./pieces { Phrase, max_phrase_size }

// The texts, joined and cut into words. An empty word follows each text, and no repeat crosses it.
type Words {
  bytes: List<u8> = [],
  starts: List<Size> = [0],  // where each word starts, and then where the last one ends
  ids: List<Size> = [],      // equal for equal words
  reaches: List<Size> = [],  // for each word, the word after the longest phrase that starts there
}

fn is_in_word(byte: u8) -> Bool { byte.is_letter() or byte.is_digit() }

fn are_joined(byte: u8, next: u8) -> Bool {
  continues_character = 0x80 <= next < 0xc0
  is_padding = byte == next and byte < 0x80
  continues_character or is_padding or (is_in_word(byte) and is_in_word(next))
}

// A word is a run of ASCII letters and digits, a run of one ASCII character such as a space, or any
// other single character. Ending phrases at words keeps the first digits of a changing number out
// of them, and keeps a column's padding with its label.
fn first_word(text: [u8]) -> [u8] {
  var size = 1
  while size < min(text.size, max_phrase_size) and are_joined(text[size - 1], text[size]) {
    size += 1
  }

  text[..size]
}

fn Words.of(texts: [List<u8>]) -> Words {
  var words = Words {}, ids = Map<List<u8>, Size>()
  for text in texts {
    var at = 0
    while at < text.size {
      word = first_word(text[at..])
      words.push(word, ids.get_or_insert(word, ids.size + 1))
      at += word.size
    }

    words.end_text()
  }

  words
}

fn Words.push(edit self, word: [u8], id: Size) {
  @bytes.extend(word)
  @starts.push(@bytes.size)
  @ids.push(id)
}

fn Words.end_text(edit self) {
  end = @ids.size
  @push([], 0)
  var reach = @reaches.size
  for first in @reaches.size..=end {
    while reach < end and @starts[reach + 1] - @starts[first] <= max_phrase_size { reach += 1 }
    @reaches.push(reach)
  }
}

fn Words.following(self, first: Size) -> [Size] { @ids[first..@reaches[first]] }

fn Words.shared_count(self, a: Size, b: Size) -> Size {
  xs = @following(a)
  ys = @following(b)
  var count = 0
  while count < xs.size and count < ys.size and xs[count] == ys[count] { count += 1 }
  count
}

fn Words.phrase(self, first: Size, word_count: Size) -> Phrase {
  copy @bytes[@starts[first]..@starts[first + word_count]]
}

// A run of `word_count` words, which starts at each of the positions `order[from..to]`.
data Repeat { from: Size, to: Size, word_count: Size, gain: Int }

fn is_better(a: Repeat, b: Repeat) -> Bool {
  (a.gain, a.word_count, a.from) > (b.gain, b.word_count, b.from)
}

// Returns each repeat that would lose an occurrence if it were a word longer. Its gain supposes
// that all its occurrences can be used, with one-byte numbers, so the real gain is no higher.
fn find_repeats(words: Words, order: [Size]) -> List<Repeat> {
  var repeats = List<Repeat>(), open = List<(Size, Size)>()
  for to in 1..=order.size {
    shared = if to < order.size { words.shared_count(order[to - 1], order[to]) } else { 0 }
    var start = to - 1
    while open.last() is some((from, word_count)) and word_count >= shared {
      start = from
      if word_count > shared {
        phrase = words.phrase(order[from], word_count)
        gain = (to - from) * (phrase.size - 1) - packet.entry_size(phrase)
        if gain > 0 { repeats.push(Repeat { from, to, word_count, gain }) }
      }

      _ = open.pop()
    }

    open.push((start, shared))
  }

  repeats
}

// Returns the occurrences that overlap neither covered text nor each other.
fn free_occurrences(positions: [Size], word_count: Size, is_covered: [Bool]) -> List<Size> {
  uncovered = positions.filter(first => not is_covered[first..first + word_count].has(true))
  var free = List<Size>()
  for first in uncovered.sorted() {
    if free.last() is some(previous) and first < previous + word_count { continue }
    free.push(first)
  }

  free
}

// Returns phrases for `texts`, best first. They will be numbered from `first_number`.
pub fn pick_phrases(texts: [List<u8>], first_number: Size) -> List<Phrase> {
  words = Words.of(texts)
  var order = List.filled_by(words.ids.size, first => Size(first))
  order.sort_with((a, b) => words.following(a) < words.following(b))

  var repeats = Heap.of(find_repeats(words, order), is_better)
  var is_covered = words.ids.map(id => id == 0), picked = List<Phrase>()
  while repeats.pop(is_better) is some(repeat) {
    phrase = words.phrase(order[repeat.from], repeat.word_count)
    free = free_occurrences(order[repeat.from..repeat.to], repeat.word_count, is_covered)
    headers = free.count(first => not is_covered[first + repeat.word_count])
    saved = free.size * (phrase.size - pieces.code_size(first_number + picked.size)) - headers
    gain = saved - packet.entry_size(phrase)
    if gain <= 0 { continue }

    if repeats.peek() is some(next) and next.gain > gain {
      repeats.push(Repeat { ..repeat, gain }, is_better)
    } else {
      for first in free { is_covered[first..first + repeat.word_count].fill(true) }
      picked.push(phrase)
    }
  }

  picked
}
