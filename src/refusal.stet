// Why an office won't do what a packet or a command asks. A refusal changes nothing.
pub type Refusal =
  | unreadable               // the checksum or the format is wrong
  | missing_edition(Size)    // the packet needs an edition that hasn't arrived
  | different_edition(Size)  // the two offices have different phrases under this number
  | never_proposed(Size)
  | awaiting_acknowledgment(Size)
