// Works out what each phrase has saved. Estimates on past reports and the ledger of real ones both
// use this, so they can be compared.
import bytes { Bytes }
import ./pieces { Phrase, Piece }
import ./search { Search }
import ./sweep

pub data Account { uses: Int = 0, saved: Int = 0 }

// The accounts, by phrase number.
pub type Tally { accounts: Map<Size, Account> = Map() }
pub Tally is Bytes

pub fn Tally.new() -> Tally { Tally {} }

pub fn Tally.account(self, number: Size) -> Account { @accounts.get(number) else Account {} }

pub spec fn Tally.saved_by(self, number: Int) -> Int {
  if Size.of(number) is some(key) and @accounts.get(key) is some(account) {
    account.saved
  } else {
    0
  }
}

// `report` is how the searched text was sent. A phrase is credited with what its uses saved over
// literal text, but never with more than the report would have grown without it. That's less where
// other phrases could have covered some of the same text.
pub fn Tally.add(edit self, report: [Piece], search: Search) {
  used = savings_over_literals(report, search.trie.phrases)
  if used.is_empty() { return }

  sizes = sweep.sizes(search)
  sent_size = report.sum(piece => piece.size())
  for number, gross in used {
    edit account = @accounts.get_or_insert(number, Account {})
    account.uses += gross.uses
    account.saved += min(gross.saved, sizes.without(number) - sent_size)
  }
}

// A use saves the phrase's text, less its number. If literal text comes next, the phrase pays for
// that literal's header too, since an unbroken literal wouldn't have needed it.
fn savings_over_literals(report: [Piece], phrases: [Phrase]) -> Map<Size, Account> {
  var accounts = Map<Size, Account>()
  for at, piece in report {
    :phrase(number) = piece else continue
    header = pieces.header_after(report, at)
    edit account = accounts.get_or_insert(number, Account {})
    account.uses += 1
    account.saved += phrases[number].size - pieces.code_size(number) - header
  }

  accounts
}
