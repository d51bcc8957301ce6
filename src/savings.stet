// Works out what each phrase has saved. Estimates on past reports and the ledger of real ones both
// use this, so they can be compared.
import bytes { Bytes }
import ./pieces { Phrase, Piece }

pub data Account { uses: Int = 0, saved: Int = 0 }

// The accounts, by phrase number.
pub type Tally { accounts: Map<Size, Account> = Map() }
pub Tally is Bytes

pub fn Tally.new() -> Tally { Tally {} }

pub fn Tally.account(self, number: Size) -> Account { @accounts.get(number) else Account {} }

pub spec fn Tally.saved_by(self, number: Int) -> Int {
  if Size.of(number) is some(key) and @accounts.get(key) is some(account) {
    account.saved
  } else {
    0
  }
}

// A use saves the phrase's text, less its number. If literal text comes next, the phrase pays for
// that literal's header too, since an unbroken literal wouldn't have needed it.
pub fn Tally.add(edit self, report: [Piece], phrases: [Phrase]) {
  for at, piece in report {
    :phrase(number) = piece else continue
    header = if report.get(at + 1) is some(:literal(text)) {
      pieces.header_size(text.size)
    } else {
      0
    }

    edit account = @accounts.get_or_insert(number, Account {})
    account.uses += 1
    account.saved += phrases[number].size - pieces.code_size(number) - header
  }
}
