// Why an office won't do what a packet or a command asks. A refusal changes nothing.
pub type Refusal =
  | unreadable  // the checksum or the format is wrong
  | not_a_report
  | missing_edition(Size)    // the packet needs an edition that hasn't arrived
  | different_edition(Size)  // the two offices have different phrases under this number
  | never_proposed(Size)
  | awaiting_acknowledgment(Size)
  | not_kept(Size)
  | unknown_query(Size)  // a receipt answers no query of this office's

pub Refusal is Shown {
  fn text(self) -> LogLine {
    match self {
      :unreadable => "the packet is damaged, or isn't from this office's peer to this office"
      :not_a_report => "the packet isn't a report. Use receive"
      :missing_edition(n) => "edition {n} is missing here. Ask the other office to resend it"
      :different_edition(n) => "the other office's edition {n} isn't the same as this office's"
      :never_proposed(n) => "this office hasn't proposed edition {n}"
      :awaiting_acknowledgment(n) =>
        "edition {n} isn't acknowledged yet. If it was lost, use resend"
      :not_kept(n) => "report {n} isn't kept here"
      :unknown_query(n) => "receipt {n} answers no query of this office's"
    }
  }
}
