// The tables that commands print.
import unicode
import ./packet
import ./pieces { Phrase }
import ./sender { Offer }

// Phrases come from the other office too, so they mustn't be able to control the terminal.
fn quoted(phrase: Phrase) -> Text {
  var text = "\"", at = 0
  while at < phrase.size {
    if phrase.decode_char(at) is some((char, size)) and not char.is_unsafe_to_print() {
      if char is '"' | '\\' { text.push('\\') }
      text.push_char(char)
      at += size
    } else {
      text.add(escaped(phrase[at]))
      at += 1
    }
  }

  text + "\""
}

fn escaped(byte: u8) -> Text {
  match byte {
    '\n' => "\\n"
    '\r' => "\\r"
    '\t' => "\\t"
    else => "\\x{Int(byte).hex(2)}"
  }
}

// The new phrases are numbered from `first_number`.
pub fn offer(offer: Offer, first_number: Size) -> Text {
  var rows: List<List<Text>> = [["number", "past uses", "would save", "cost", "phrase"]]
  for at, phrase in offer.proposal.phrases {
    account = offer.tally.account(first_number + at)
    figures = [first_number + at, account.uses, account.saved, packet.entry_size(phrase)]
    rows.push(figures.map(figure => figure.with_commas()) + [quoted(phrase)])
  }

  unicode.format_table(rows, [:right, :right, :right, :right])
}
