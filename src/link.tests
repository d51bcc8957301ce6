// A sender and a receiver, joined by a link that loses, repeats and reorders their packets.
import ./packet { Packet }
import ./samples { repair_report, supply_report }

const route = Route.between("aurora", "bergen")

type Topic = supplies | repairs | waste

fn Topic.report(self, day: Int) -> List<u8> {
  match self {
    :supplies => supply_report(day)
    :repairs => repair_report(day)
    :waste => "Grey water discharged outside the twelve mile limit: {day} tonnes\n".into_bytes()
  }
}

// Every packet stays on the link, so it can arrive any number of times, or never. `deliver` counts
// back from the newest.
type Step = propose(Topic) | resend | report(Topic) | deliver(u8) | deliver_newest

type World {
  ship: Sender = Sender(),
  shore: Receiver = Receiver(),
  packets: List<List<u8>> = [],
  texts: List<List<u8>> = [],  // by serial number, from 1
  delivered: Set<Size> = Set(),
  heard: Set<Size> = Set.of([Size(0)]),  // the editions whose acknowledgments have reached the ship
}

fn World.post(edit self, sent: Packet) { @packets.push(packet.encode(sent, route)) }

fn World.deliver(edit self, at: Size) {
  match packet.decode(@packets[at], route) else panic("this link damages nothing") {
    :proposal(proposal) => @post(:acknowledgment(@shore.accept(proposal)))
    :acknowledgment(edition) => {
      @ship.acknowledge(edition)
      @heard.add(edition.number)
    }
    :report(report) => {
      delivery = @shore.receive(report)
      expect (delivery is none) == @delivered.has(report.serial)
      expect @shore.decode(report) == @texts[report.serial - 1]
      @delivered.add(report.serial)
    }
  }
}

fn World.take_step(edit self, step: Step) {
  match step {
    :propose(topic) => if @ship.pending() is none {
      past = List.filled_by(3, day => topic.report(day))
      if @ship.propose(past) is some(offer) { @post(:proposal(offer.proposal)) }
    }
    :resend => if @ship.pending() is some(edition) { @post(:proposal(@ship.resend(edition))) }
    :report(topic) => {
      text = topic.report(@texts.size)
      report = @ship.encode(text)
      expect report.edition.number == @heard.keys().max()
      @texts.push(text)
      @post(:report(report))
    }
    :deliver(age) => if Int(age) < @packets.size { @deliver(@packets.size - 1 - age) }
    :deliver_newest => if not @packets.is_empty() { @deliver(@packets.size - 1) }
  }
}

fn play(steps: [Step]) -> World {
  var world = World {}
  for step in steps {
    world.take_step(step)
    expect arrives_intact(world.ship, world.shore, route, supply_report(0))
  }

  for at in reverse 0..world.packets.size { world.deliver(at) }
  expect world.delivered.size == world.texts.size
  expect world.shore.book == world.ship.book
  expect world.shore.ledger == world.ship.ledger
  world
}

test "whatever the link does, reports arrive intact and the ledgers end up equal" (
  steps: List<Step>,
) {
  _ = play(steps)
}

test "reports from four editions arrive last, in reverse order" {
  var steps: List<Step> = [:report(:supplies)]
  for topic in Topic.all {
    steps += [
      :propose(topic),
      :report(topic),
      :resend,
      :deliver_newest,
      :deliver_newest,
      :report(topic),
    ]
  }

  expect play(steps).ship.acknowledged == 3
}
