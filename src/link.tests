// A sender and a receiver, joined by a link that loses, repeats and reorders their packets.
import ./ledger { Balance, Ledger }
import ./packet { Packet }
import ./refusal { Refusal }
import ./samples { repair_report, supply_report }
import ./search { Search }
import ./trie { Trie }

const route = Route.between("aurora", "bergen")

type Topic = supplies | repairs | waste

fn Topic.report(self, day: Int) -> List<u8> {
  match self {
    :supplies => supply_report(day)
    :repairs => repair_report(day)
    :waste => "Grey water discharged outside the twelve mile limit: {day} tonnes\n".into_bytes()
  }
}

// Every packet stays on the link, so it can arrive any number of times, or never. `deliver` and
// `repeat` count back from the newest.
type Step =
  | propose(Topic)
  | resend
  | resend_first
  | report(Topic)
  | repeat(age: Few, edition: Few)
  | deliver(u8)
  | deliver_newest

type Few = Int where 0 <= it <= 3

// A report's text, and what a ledger gains by its packet, by phrase number.
data Sent { text: List<u8>, uses: List<Int>, saved: List<Int> }

type World {
  ship: Sender = Sender(),
  shore: Receiver = Receiver(),
  packets: List<List<u8>> = [],
  arrived: Set<Size> = Set(),        // positions in `packets`, but only the first for each report
  reports: List<Sent> = [],          // by serial number, from 1
  kept: List<Report> = [],           // the same
  repeats: Map<Size, Sent> = Map(),  // by position in `packets`
  delivered: Set<Size> = Set(),
  heard: Set<Size> = Set.of([Size(0)]),  // the editions whose acknowledgments have reached the ship
}

fn World.post(edit self, sent: Packet) { @packets.push(packet.encode(sent, route)) }

fn World.packet(self, at: Size) -> Packet {
  packet.decode(@packets[at], route) else panic("this link damages nothing")
}

fn World.deliver(edit self, at: Size) {
  if not (@packet(at) is :report(heard) and @delivered.has(heard.serial)) { @arrived.add(at) }
  match @packet(at) {
    :proposal(proposal) => @post(:acknowledgment(@shore.accept(proposal)))
    :acknowledgment(edition) => {
      @ship.acknowledge(edition)
      @heard.add(edition.number)
    }
    :report(report) => {
      delivery = @shore.receive(report)
      expect (delivery is none) == @delivered.has(report.serial)
      expect @shore.decode(report) == @reports[report.serial - 1].text
      @delivered.add(report.serial)
    }
    :query(_) | :receipt(_) => panic("no step here asks what has arrived")
  }
}

fn World.send_report(edit self, text: [u8]) {
  before = @balances(@ship.ledger)
  report = @ship.encode(text)
  expect report.edition.number == @heard.keys().max()
  after = @balances(@ship.ledger)
  uses = List.filled_by(after.size, number => after[number].uses - before[number].uses)
  saved = List.filled_by(after.size, number => after[number].saved - before[number].saved)
  @reports.push(Sent { text, uses, saved })
  @kept.push(report)
  @post(:report(report))
}

fn World.repeat(edit self, serial: Size, edition: Size) {
  if not @heard.has(edition) {
    expect @ship.acknowledged_edition(edition) fails Refusal.awaiting_acknowledgment(_)
    return
  }

  report = @ship.rewrite(@kept[serial - 1], @ship.acknowledged_edition(edition))
  expect (report.serial, report.edition.number) == (serial, edition)

  text = @reports[serial - 1].text
  var alone = Ledger()
  alone.add_report(report, Search(Trie(@ship.book.phrases(edition)), text))
  gains = @balances(alone)
  @repeats[@packets.size] = Sent {
    text,
    uses: gains.map(gain => gain.uses),
    saved: gains.map(gain => gain.saved),
  }

  @post(:report(report))
}

// What `status` would show for each of the ship's phrases.
fn World.balances(self, ledger: Ledger) -> List<Balance> {
  var balances = List<Balance>()
  for at, added in @ship.book.additions {
    for phrase in added { balances.push(ledger.balance(balances.size, phrase, at + 1)) }
  }

  balances
}

// Expects a ledger to hold exactly the packets that are known, going by their bytes on the link.
// Knowing of one attempt at a proposal means knowing of those before it.
fn World.expect_ledger(self, ledger: Ledger, is_known: fn(Size) -> Bool) {
  var reports = List<Sent>(), report_bytes = 0, proposal_bytes = 0, copies = Map<Size, Int>()
  for at, bytes in reverse @packets {
    match @packet(at) {
      :proposal(proposal) => if is_known(at) or copies.has(proposal.edition.number) {
        copies.increment(proposal.edition.number)
        proposal_bytes += bytes.size
      }
      :acknowledgment(_) | :query(_) | :receipt(_) => {}
      :report(report) => if is_known(at) {
        reports.push(@repeats.get(at) else @reports[report.serial - 1])
        report_bytes += bytes.size
      }
    }
  }

  var balances = List<Balance>()
  for at, added in @ship.book.additions {
    for phrase in added {
      number = balances.size
      uses = reports.sum(sent => sent.uses.get(number) else 0)
      saved = reports.sum(sent => sent.saved.get(number) else 0)
      balances.push(Balance { uses, saved, cost: (1 + phrase.size) * (copies.get(at + 1) else 0) })
    }
  }

  expect ledger.report_count == reports.size
  expect ledger.text_bytes == reports.sum(sent => sent.text.size)
  expect (ledger.report_bytes, ledger.proposal_bytes) == (report_bytes, proposal_bytes)
  expect @balances(ledger) == balances
}

// This holds at every moment, so it holds if no other packet ever arrives.
fn World.expect_in_step(self) {
  expect @ship.book.additions.starts_with(@shore.book.additions)
  expect @ship.book.latest() - 1 <= @ship.acknowledged <= @shore.book.latest()
  expect arrives_intact(@ship, @shore, route, supply_report(0))
  @expect_ledger(@ship.ledger, at => not @repeats.has(at))
  @expect_ledger(@shore.ledger, at => @arrived.has(at))
}

fn World.take_step(edit self, step: Step) {
  match step {
    :propose(topic) => if @ship.pending() is none {
      past = List.filled_by(3, day => topic.report(day))
      if @ship.propose(past) is some(offer) { @post(:proposal(offer.proposal)) }
    }
    :resend => if @ship.pending() is some(edition) { @post(:proposal(@ship.resend(edition))) }
    :resend_first => if @ship.book.latest() > 0 { @post(:proposal(@ship.resend(1))) }
    :report(topic) => @send_report(topic.report(@reports.size))
    :repeat(age, edition) => if age < @reports.size and edition <= @ship.book.latest() {
      @repeat(@reports.size - age, edition)
    }
    :deliver(age) => if Int(age) < @packets.size { @deliver(@packets.size - 1 - age) }
    :deliver_newest => if not @packets.is_empty() { @deliver(@packets.size - 1) }
  }
}

fn play(steps: [Step]) -> World {
  var world = World {}
  for step in steps {
    world.take_step(step)
    world.expect_in_step()
  }

  world
}

fn World.deliver_everything(edit self) {
  for at in reverse 0..@packets.size { @deliver(at) }
  expect @delivered.size == @reports.size
  expect @shore.book == @ship.book
  @expect_in_step()
  if not @repeats.any((at, _) => @arrived.has(at)) { expect @shore.ledger == @ship.ledger }
}

test "whatever the link does, each ledger has what its office knows, until all has arrived" (
  steps: List<Step>,
) {
  var world = play(steps)
  world.deliver_everything()
}

// Generated steps seldom get an edition acknowledged, so this tries every short run.
fn World.explore(self, depth: Int, sends: List<Step>) {
  @expect_in_step()
  if depth == 0 { return }
  deliveries = List.filled_by(@packets.size, age => Step.deliver(u8(age)))
  for step in deliveries + sends {
    var next = copy self
    next.take_step(step)
    next.explore(depth - 1, sends)
  }
}

test "every way to lose, repeat and reorder a few packets" {
  play([:propose(:waste)]).explore(5, [:resend_first, :report(:waste)])
}

test "every way to repeat a report in a few editions, while one of them is being agreed" {
  start: List<Step> = [:propose(:waste), :deliver_newest, :deliver_newest, :report(:supplies)]
  play(start + [:propose(:supplies)]).explore(4, [:repeat(0, 0), :repeat(0, 1), :repeat(0, 2)])
}

test "a resend that never arrives is only charged by the ship, until another one does" {
  var world = play([:propose(:waste), :deliver_newest, :resend, :deliver(1)])
  expect world.ship.pending() is none
  expect (world.ship.ledger.times_sent(1), world.shore.ledger.times_sent(1)) == (2, 1)

  for step in [Step.resend_first, :deliver_newest] { world.take_step(step) }
  expect world.shore.ledger == world.ship.ledger
}

test "lost attempts are charged at their own size, though the last one's number is longer" {
  world = play([Step.propose(:waste)] + List.filled(129, Step.resend) + [:deliver_newest])
  expect world.shore.ledger == world.ship.ledger
}

test "reports from four editions arrive last, in reverse order" {
  var steps: List<Step> = [:report(:supplies)]
  for topic in Topic.all {
    steps += [
      :propose(topic),
      :report(topic),
      :resend,
      :deliver_newest,
      :deliver_newest,
      :report(topic),
    ]
  }

  var world = play(steps)
  world.deliver_everything()
  expect world.ship.acknowledged == 3
}
