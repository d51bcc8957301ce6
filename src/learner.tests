import random
import ./model { least_size, spared_by }
import ./samples { Word, repair_reports, supply_report, supply_reports, texts_of }

test "what's learned shrinks a report that wasn't studied to under a fifth" {
  added = study([], supply_reports(20)).added
  report = supply_report(100)
  expect encoded_size(added, [report]) * 5 < report.size
}

test "a phrase that only breaks even isn't added" {
  // Each of two uses saves a byte less than the text, and the entry costs a byte more.
  expect study([], ["abc".bytes, "abc".bytes]).added.is_empty()
  expect study([], ["abcd".bytes, "abcd".bytes]).added == ["abcd".bytes]
}

test "no reports, or empty ones, teach nothing" {
  expect study([], []).added.is_empty()
  expect study([], [[], []]).added.is_empty()
}

test "known phrases aren't learned again, and new wording is" {
  known = study([], supply_reports(20)).added
  expect study(known, supply_reports(20)).added.is_empty()
  added = study(known, supply_reports(20) + repair_reports(20)).added
  expect added.any(phrase => phrase.contains("running hours"))
  expect not added.any(phrase => phrase.contains("remaining on board"))
}

test "boilerplate that's longer than a phrase is all learned" {
  notice = List.filled_by(300, n => "clause{n}").join(" ").into_bytes()
  expect encoded_size(study([], [notice, notice, notice]).added, [notice]) < 30
}

test "a first dictionary saves more than its entries cost" (sentences: List<List<Word>>) {
  reports = texts_of(sentences)
  added = study([], reports).added
  cost = added.sum(phrase => 1 + phrase.size)
  expect added.is_empty() or encoded_size(added, reports) + cost < encoded_size([], reports)
}

// Returns what was learned.
fn expect_each_to_pay(known: [Phrase], reports: [List<u8>]) -> List<Phrase> {
  added = study(known, reports).added
  for at, phrase in added {
    expect spared_by(known.size + at, known + added, reports) > 1 + phrase.size
  }

  expect saving(known, added, reports)
    == reports.sum(report => least_size(known, report) - least_size(known + added, report))
  added
}

test "a phrase isn't added if a shorter one does nearly as well" {
  reports = texts_of([[:one, :pump, :leak], [:pump, :leak]])

  // "1pump" is found too. It saves 8 bytes over literal text and costs 6, but only 4 over "pump".
  expect expect_each_to_pay([], reports + reports) == [" leak\n".bytes, "pump".bytes]
}

test "each phrase pays on the sample reports, in a first edition and in a second" {
  known = expect_each_to_pay([], supply_reports(3))
  expect not expect_each_to_pay(known, supply_reports(6) + repair_reports(3)).is_empty()
}

test "each phrase of each edition spares more than it costs" (seed: u64) {
  var rng = random.new(seed), known = List<Phrase>()
  for _ in 0..3 {
    sentences = List.filled_by(8, _ => List.filled_by(rng.below(9), _ => Word.all[rng.below(4)]))
    known += expect_each_to_pay(known, texts_of(sentences))
  }
}

test "each phrase pays, whichever are known already" (
  known: List<Wording>,
  sentences: List<Wording>,
) {
  _ = expect_each_to_pay(texts_of(known).map(text => Phrase(text)), texts_of(sentences + sentences))
}

type Wording = List<Word> where 1 <= it.size <= 8

// ## Nothing that plainly pays is missed

// The most that one stretch of the first report would save as the only phrase, less its entry. This
// is worked out by counting, and supposes that each use takes a number and a long header.
fn best_single_gain(reports: [Text]) -> Int {
  var best = 0
  for start in 0..reports[0].size by 5 {
    for size in [8, 16, 32, 64, 128] {
      phrase = reports[0].slice(start, start + size) else continue
      best = max(best, reports.sum(report => report.count(phrase)) * (size - 3) - (size + 2))
    }
  }

  best
}

// Each of these gives many recurrences that can stand in for each other.
type Overlap = padding | leaders | excerpts

fn Overlap.wording(self, from: Int, to: Int) -> Text {
  match self {
    :padding => " ".repeat(to - from)
    :leaders => ". ".repeat((to - from) / 2)
    :excerpts => List.filled_by((to - from) / 4, at => "w{from / 4 + at}").join(" ")
  }
}

test "what's learned gains at least three quarters of what any one phrase would" (
  overlap: Overlap,
  seed: u64,
) {
  var rng = random.new(seed), reports = List<Text>()
  (shortest, spread) = (20 + rng.below(280), 1 + rng.below(60))
  for _ in 0..(5 + rng.below(20)) {
    wording = overlap.wording(rng.below(spread), spread + shortest + rng.below(spread))
    for _ in 0..2 { reports.push("{reports.size}:{wording}{reports.size}") }
  }

  texts = reports.map(report => copy report.bytes)
  expect gain_of([], study([], texts).added, texts) * 4 >= best_single_gain(reports) * 3
}

// Each of these is built of parts that repeat more often than the whole does.
type Layout = rows | prose | padded_prose

fn Layout.wording(self, size: Int, edit rng: random.Rng) -> Text {
  var text = ""
  while text.size < size {
    word = "word{rng.below(30)}"
    text.add(match self {
      :rows => "kind{rng.below(5)} {word}".pad_end(24) + "is in stock\n"
      :prose => word + [" ", " the ", ", ", ".\n"][rng.below(4)]
      :padded_prose => word + " ".repeat(1 + rng.below(40))
    })
  }

  text
}

fn gain_of(known: [Phrase], added: [Phrase], reports: [List<u8>]) -> Int {
  saving(known, added, reports) - added.sum(phrase => packet.entry_size(phrase))
}

test "wording that never changes is learned whole, whichever of its parts are known" (
  layout: Layout,
  has_history: Bool,
  seed: u64,
) {
  set_time_limit(120s)
  var rng = random.new(seed), known = List<Phrase>()
  if has_history {
    known = study([], [layout.wording(3000, edit rng).into_bytes()]).added
  }

  wording = layout.wording(100 + rng.below(900), edit rng)
  reports = List.filled_by(60, day => "Day {day}\n{wording}".into_bytes())
  for _ in 0..2 { known += study(known, reports).added }

  // An edition that's made by hand, by cutting the wording into the longest phrases, is too late.
  by_hand = wording.bytes.chunks(255).map(chunk => Phrase(copy chunk))
  expect gain_of(known, by_hand, reports) <= 0
}
