// A backlog and a receiver, joined by a link that loses, repeats and reorders their packets,
// against a model that's written from the rules in NOTES.md. The model knows whole texts, and no
// checksums.
import ./book { Book }
import ./packet { Report }
import ./pieces { Piece }
import ./receiver { Receiver }

// The first two have the same CRC-32.
table Topic | text: Str {
  first     | "plumless"
  second    | "buckeroo"
  empty     | ""
}

data Sent { serial: Size, topic: Topic }

// `repeated` has the reports that were repeated after this query was made.
data Question { about: List<Sent>, repeated: Set<Size> = Set() }

// All that a backup of the ship holds: the real backlog, and the model of it.
data Ship {
  backlog: Backlog = Backlog(),
  report_count: Size = 0,
  unconfirmed: List<Sent> = [],
  missing: Set<Size> = Set(),
  questions: List<Question> = [],
}

// A packet, with what it means in the model.
type Message =
  | report(Sent)
  | query(Query, about: List<Sent>)
  | receipt(Receipt, about: List<Sent>, arrived: List<Sent>)

// Every packet stays on the link, so it can arrive any number of times, or never. `deliver` and
// `repeat` count back from the newest.
type Step = encode(Topic) | query | repeat(Age) | repeat_missing | deliver(Age) | back_up | restore
type Age = Int where 0 <= it <= 7

type World {
  ship: Ship = Ship {},
  backup: Ship = Ship {},
  shore: Receiver = Receiver(),
  link: List<Message> = [],
  delivered: List<Sent> = [],
  highest_heard: Size = 0,
}

fn World.encode(edit self, topic: Topic) {
  @ship.report_count += 1
  sent = Sent { serial: @ship.report_count, topic }
  _ = @ship.backlog.keep(Label.of(sent.serial, topic.text), topic.text)
  @ship.unconfirmed.push(sent)
  @link.push(:report(sent))
}

fn World.query(edit self) {
  query = @ship.backlog.ask() else {
    expect @ship.unconfirmed.is_empty()
    return
  }

  @ship.questions.push(Question { about: @ship.unconfirmed })
  expect query.number == @ship.questions.size
  @link.push(:query(query, @ship.unconfirmed))
}

fn World.repeat(edit self, serials: [Size]) {
  chosen = @ship.backlog.select(serials).map(report => report.label.serial)
  expect chosen == serials.sorted()
  @ship.backlog.add_repeats(Set.of(chosen), 0)
  for sent in @ship.unconfirmed.filter(sent => serials.has(sent.serial)) {
    @ship.missing.swap_remove(sent.serial)
    for edit question in @ship.questions { question.repeated.add(sent.serial) }
    @link.push(:report(sent))
  }
}

fn World.take_receipt(edit self, receipt: Receipt, about: [Sent], arrived: [Sent]) {
  if not (@ship.questions.get(receipt.number - 1) is some(made) and made.about == about) {
    expect @ship.backlog.settle(receipt) fails Refusal.unknown_query(_)
    return
  }

  expect @ship.backlog.settle(receipt) == @ship.unconfirmed.count(sent => arrived.has(sent))
  @ship.unconfirmed.retain(sent => not arrived.has(sent))
  for sent in arrived { @ship.missing.swap_remove(sent.serial) }
  for sent in @ship.unconfirmed {
    if about.has(sent) and not @ship.questions[receipt.number - 1].repeated.has(sent.serial) {
      @ship.missing.add(sent.serial)
    }
  }
}

fn World.deliver(edit self, at: Size) {
  match copy @link[at] {
    :report(sent) => {
      pieces = [Piece.literal(copy sent.topic.text.bytes)]
      text = @shore.receive(Report { edition: Book().stamp(0), serial: sent.serial, pieces })
      expect (text is none) == @delivered.has(sent)
      @delivered.push_unique(sent)
      @highest_heard = max(@highest_heard, sent.serial)
    }
    :query(query, about) => {
      for sent in about { @highest_heard = max(@highest_heard, sent.serial) }
      @link.push(:receipt(@shore.answer(query), about, about.filter(sent => @delivered.has(sent))))
    }
    :receipt(receipt, about, arrived) => @take_receipt(receipt, about, arrived)
  }
}

fn World.take_step(edit self, step: Step) {
  match step {
    :encode(topic) => @encode(topic)
    :query => @query()
    :repeat(age) => if @ship.unconfirmed.reversed().get(age) is some(sent) {
      @repeat([sent.serial])
    }
    :repeat_missing => @repeat(@ship.backlog.missing())
    :deliver(age) => if age < @link.size { @deliver(@link.size - 1 - age) }
    :back_up => @backup = @ship
    :restore => @ship = @backup
  }

  expect @ship.backlog.unconfirmed() == @ship.unconfirmed.map(sent => sent.serial)
  expect @ship.backlog.missing() == @ship.missing.keys().sorted()
  expect @shore.ledger.report_count == @delivered.size
  expect spans.numbers(@shore.missing())
    == List
      .filled_by(@highest_heard, at => Size(at + 1))
      .filter(serial => not @delivered.any(sent => sent.serial == serial))
}

// Once the link works, a query, its receipt and a repeat deliver every unconfirmed report.
fn World.expect_recovery(take self) {
  owed = copy @ship.unconfirmed
  if owed.is_empty() { return }
  for step in [Step.query, :deliver(0), :deliver(0)] { @take_step(step) }

  first_repeat = @link.size
  @take_step(:repeat_missing)
  for at in first_repeat..@link.size {
    expect @link[at] is :report(sent) and not @delivered.has(sent)  // Nothing else is repeated.
    @deliver(at)
  }

  expect owed.all(sent => @delivered.has(sent))
}

fn play(steps: [Step]) -> World {
  var world = World {}
  for step in steps { world.take_step(step) }
  world
}

test "whatever the link and restores do, a report is kept until it's delivered, and can be" (
  steps: List<Step>,
) {
  play(steps).expect_recovery()
}

// Generated steps seldom bring a receipt back late, so this tries every short run.
fn World.explore(self, depth: Int) {
  @expect_recovery()
  if depth == 0 { return }
  deliveries = List.filled_by(min(@link.size, 8), age => Step.deliver(Age(age)))
  for step in deliveries + [:encode(:second), :query, :repeat(0), :restore] {
    var next = copy self
    next.take_step(step)
    next.explore(depth - 1)
  }
}

test "every way to lose, repeat and reorder a few queries and receipts" {
  start: List<Step> = each([:encode(:first), :query], [:encode(:first), :deliver(0), :query])
  play(start).explore(5)
}

test "a receipt with the wrong number, or too few or too many flags, is refused" {
  var backlog = play([:encode(:first)]).ship.backlog
  receipt = (backlog.ask() else panic("a report is kept")).receipt([true])
  (number, size) = each((0, 1), (2, 1), (1, 0), (1, 2))
  expect backlog.settle(Receipt {
    ..receipt,
    number,
    flags: List.filled(size, u8(1)),
  }) fails Refusal.unknown_query(_)

  expect backlog.unconfirmed() == [1]
}
