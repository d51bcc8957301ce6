// The tables that commands print.
import printf
import unicode
import ./backlog { Backlog }
import ./book { Book }
import ./folder { Office }
import ./ledger { Ledger }
import ./packet
import ./pieces { Phrase }
import ./sender { Offer }
import ./spans { Span }

pub fn byte_count(size: Int) -> Text { size.with_noun("byte", "bytes") }

// Phrases come from the other office too, so they mustn't be able to control the terminal.
fn quoted(phrase: Phrase) -> Text {
  var text = "\"", at = 0
  while at < phrase.size {
    if phrase.decode_char(at) is some((char, size)) and not char.is_unsafe_to_print() {
      if char is '"' | '\\' { text.push('\\') }
      text.push_char(char)
      at += size
    } else {
      text.add(escaped(phrase[at]))
      at += 1
    }
  }

  text + "\""
}

fn escaped(byte: u8) -> Text {
  match byte {
    '\n' => "\\n"
    '\r' => "\\r"
    '\t' => "\\t"
    else => "\\x{Int(byte).hex(2)}"
  }
}

// The new phrases are numbered from `first_number`.
pub fn offer(offer: Offer, first_number: Size) -> Text {
  var rows: List<List<Text>> = [["number", "past uses", "would save", "cost", "phrase"]]
  for at, phrase in offer.proposal.phrases {
    account = offer.tally.account(first_number + at)
    figures = [first_number + at, account.uses, account.saved, packet.entry_size(phrase)]
    rows.push(figures.map(figure => figure.with_commas()) + [quoted(phrase)])
  }

  unicode.format_table(rows, [:right, :right, :right, :right])
}

pub fn status(office: Office) -> Text {
  sender = office.sender
  receiver = office.receiver
  waiting = if sender.pending() is some(edition) {
    ", and edition {edition} is waiting for its acknowledgment"
  } else {
    ""
  }

  name = printf.replace_control_chars(office.name)
  peer = printf.replace_control_chars(office.peer)
  "From {name} to {peer}: reports use edition {sender.acknowledged}{waiting}\n"
    + totals(sender.ledger)
    + backlog_lines(office.backlog)
    + balances(sender.book, sender.ledger)
    + "\nFrom {peer} to {name}: the latest edition here is {receiver.book.latest()}\n"
    + totals(receiver.ledger)
    + number_line("Missing", receiver.missing())
    + balances(receiver.book, receiver.ledger)
}

fn totals(ledger: Ledger) -> Text {
  net = ledger.text_bytes - ledger.report_bytes - ledger.proposal_bytes
  reports = ledger.report_count.with_noun("report", "reports")
  "{reports}, {byte_count(ledger.text_bytes)} as {ledger.report_bytes.with_commas()}. "
    + "Proposals took {ledger.proposal_bytes.with_commas()}, "
    + "so the link is {byte_count(net.abs())} {if net < 0 { "behind" } else { "ahead" }}\n"
}

fn backlog_lines(backlog: Backlog) -> Text {
  var lines = number_line("Unconfirmed", spans.of(backlog.unconfirmed()))
    + number_line("Missing", spans.of(backlog.missing()))
  if backlog.bytes_sent > 0 {
    lines.add("Repeats and queries took {byte_count(backlog.bytes_sent)}\n")
  }

  lines
}

fn number_line(title: Str, numbers: [Span]) -> Text {
  if numbers.is_empty() { "" } else { "{title}: {spans.text(numbers)}\n" }
}

fn balances(book: Book, ledger: Ledger) -> Text {
  if book.latest() == 0 { return "" }
  var rows: List<List<Text>> = [["number", "edition", "uses", "saved", "cost", "repaid", "phrase"]]
  var number = 0
  for edition in 1..=book.latest() {
    for phrase in book.additions[edition - 1] {
      balance = ledger.balance(number, phrase, edition)
      figures = [number, edition, balance.uses, balance.saved, balance.cost]
      repaid = if balance.is_repaid() { "yes" } else { "no" }
      rows.push(figures.map(figure => figure.with_commas()) + [repaid, quoted(phrase)])
      number += 1
    }
  }

  unicode.format_table(rows, [:right, :right, :right, :right, :right])
}
