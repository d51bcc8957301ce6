// Finds recurrences, which are runs of words that occur more than once, and picks those that look
// worth making into phrases.
//
// Sorting the word positions by the words that follow puts each recurrence's occurrences side by
// side. The recurrences are then taken greedily, best first, and each covers its text, so that no
// byte is counted for two of them. The gains here are rough, and the learner measures the real
// ones.
//
// A known phrase counts as one word, which costs just its number. So a run of known phrases is a
// recurrence like any other, and gains what it would save over them.
import ./packet
import ./pieces { Phrase, max_phrase_size }
import ./search { Search }
import ./splitter
import ./trie { Trie }

// This bounds the work of sorting. In literal text it's one phrase, and among known ones, several.
const max_recurrence_cost = max_phrase_size

// The texts, joined and cut into words. An empty word follows each text, and no recurrence crosses
// it.
type Words {
  bytes: List<u8> = [],
  starts: List<Size> = [0],  // where each word starts, and then where the last one ends
  ids: List<Size> = [],      // equal for equal words
  costs: List<u8> = [],      // the bytes that each word takes with the known phrases
  reaches: List<Size> = [],  // for each word, the end of the longest recurrence that starts there
  is_literal: List<Bool> = [],
}

fn is_in_word(byte: u8) -> Bool { byte.is_letter() or byte.is_digit() }

fn are_joined(byte: u8, next: u8) -> Bool {
  continues_character = 0x80 <= next < 0xc0
  is_padding = byte == next and byte < 0x80
  continues_character or is_padding or (is_in_word(byte) and is_in_word(next))
}

// A word is a run of ASCII letters and digits, a run of one ASCII character such as a space, or any
// other single character. Ending phrases at words keeps the first digits of a changing number out
// of them, and keeps a column's padding with its label.
fn first_word(text: [u8]) -> [u8] {
  var size = 1
  while size < min(text.size, max_phrase_size) and are_joined(text[size - 1], text[size]) {
    size += 1
  }

  text[..size]
}

// Cuts a text between words, into as few phrases as it can.
fn cut_into_phrases(text: [u8]) -> List<Phrase> {
  var phrases = List<Phrase>(), rest = text
  while rest.size > max_phrase_size {
    var size = 0
    loop {
      longer = size + first_word(rest[size..]).size
      if longer > max_phrase_size { break }
      size = longer
    }

    phrases.push(copy rest[..size])
    rest = rest[size..]
  }

  phrases.push(copy rest)
  phrases
}

fn Words.of(texts: [List<u8>], known: Trie) -> Words {
  var words = Words {}, ids = Map<List<u8>, Size>()
  for text in texts {
    split = splitter.split(Search(known, text))
    for index, piece in split {
      match piece {
        :phrase(number) => {
          word = known.phrases[number]
          cost = piece.size() + pieces.header_after(split, index)
          words.push(word, ids.get_or_insert(word, ids.size + 1), cost, is_literal: false)
        }
        :literal(literal) => {
          var at = 0
          while at < literal.size {
            word = first_word(literal[at..])
            words.push(word, ids.get_or_insert(word, ids.size + 1), word.size, is_literal: true)
            at += word.size
          }
        }
      }
    }

    words.end_text()
  }

  words
}

fn Words.push(edit self, word: [u8], id: Size, cost: Int, is_literal: Bool) {
  @bytes.extend(word)
  @starts.push(@bytes.size)
  @ids.push(id)
  @costs.push(u8(cost))
  @is_literal.push(is_literal)
}

fn Words.end_text(edit self) {
  end = @ids.size
  @push([], 0, 0, is_literal: false)
  var reach = @reaches.size, cost = 0
  for first in @reaches.size..=end {
    while reach < end and cost + @costs[reach] <= max_recurrence_cost {
      cost += @costs[reach]
      reach += 1
    }

    @reaches.push(reach)
    cost -= @costs[first]
  }
}

fn Words.following(self, first: Size) -> [Size] { @ids[first..@reaches[first]] }

fn Words.shared_count(self, a: Size, b: Size) -> Size {
  xs = @following(a)
  ys = @following(b)
  var count = 0
  while count < xs.size and count < ys.size and xs[count] == ys[count] { count += 1 }
  count
}

fn Words.text(self, first: Size, word_count: Size) -> [u8] {
  @bytes[@starts[first]..@starts[first + word_count]]
}

fn Words.cost(self, first: Size, word_count: Size) -> Int {
  @costs[first..first + word_count].sum(cost => Int(cost))
}

// What a text would gain as phrases, if it's used this many times and takes `cost` bytes now.
fn rough_gain(size: Size, cost: Int, uses: Int, code_size: Int) -> Int {
  uses * (cost - size.ceil_div(max_phrase_size) * code_size) - (pieces.varint_size(size) + size)
}

// How many of these words gain the most. That's all of them, unless they end in known phrases that
// would take more to send again than they'd save.
fn Words.best_count(self, first: Size, word_count: Size, uses: Int, code_size: Int) -> Size {
  var best = (Int.min_value(), word_count), cost = 0
  for count in 1..=word_count {
    cost += @costs[first + count - 1]
    gain = rough_gain(@text(first, count).size, cost, uses, code_size)
    if gain >= best.0 { best = (gain, count) }
  }

  best.1
}

// A run of `word_count` words, which starts at each of the positions `order[from..to]`.
data Recurrence { from: Size, to: Size, word_count: Size, gain: Int }

fn is_better(a: Recurrence, b: Recurrence) -> Bool {
  (a.gain, a.word_count, a.from) > (b.gain, b.word_count, b.from)
}

// Returns each recurrence that would lose an occurrence if it were a word longer, cut to its best
// length. Its gain is hopeful, and supposes that all its occurrences can be used, with one-byte
// numbers.
fn find_recurrences(words: Words, order: [Size], code_size: Int) -> List<Recurrence> {
  var found = List<Recurrence>(), open = List<(Size, Size)>()
  for to in 1..=order.size {
    shared = if to < order.size { words.shared_count(order[to - 1], order[to]) } else { 0 }
    var start = to - 1
    while open.last() is some((from, word_count)) and word_count >= shared {
      start = from
      if word_count > shared {
        (first, uses) = (order[from], to - from)
        count = words.best_count(first, word_count, uses, code_size)
        gain = rough_gain(words.text(first, count).size, words.cost(first, count), uses, 1)
        if gain > 0 { found.push(Recurrence { from, to, word_count: count, gain }) }
      }

      _ = open.pop()
    }

    open.push((start, shared))
  }

  found
}

// Returns the occurrences that overlap neither covered text nor each other.
fn free_occurrences(positions: [Size], word_count: Size, is_covered: [Bool]) -> List<Size> {
  uncovered = positions.filter(first => not is_covered[first..first + word_count].has(true))
  var free = List<Size>()
  for first in uncovered.sorted() {
    if free.last() is some(previous) and first < previous + word_count { continue }
    free.push(first)
  }

  free
}

// Returns phrases for `texts`, best first. They will be numbered from `first_number`.
pub fn pick_phrases(texts: [List<u8>], known: Trie, first_number: Size) -> List<Phrase> {
  words = Words.of(texts, known)
  var order = List.filled_by(words.ids.size, first => Size(first))
  order.sort_with((a, b) => words.following(a) < words.following(b))

  var ranked = Heap.of(find_recurrences(words, order, pieces.code_size(first_number)), is_better)
  var is_covered = words.ids.map(id => id == 0), picked = Set<Phrase>()
  while ranked.pop(is_better) is some(best) {
    count = best.word_count
    phrases = cut_into_phrases(words.text(order[best.from], count))
    codes = phrases.size * pieces.code_size(first_number + picked.size)
    free = free_occurrences(order[best.from..best.to], count, is_covered)
    headers = free.count(first => words.is_literal[first + count] and not is_covered[first + count])
    saved = free.sum(first => words.cost(first, count) - codes) - headers
    gain = saved - phrases.sum(phrase => packet.entry_size(phrase))
    if gain <= 0 { continue }

    if ranked.peek() is some(next) and next.gain > gain {
      ranked.push(Recurrence { ..best, gain }, is_better)
    } else {
      for first in free { is_covered[first..first + count].fill(true) }
      picked.extend(phrases)
    }
  }

  picked.keys()
}
