// Made-up reports for the tests.
import random

const stores = ["Flour", "Arabica coffee", "Toilet paper", "Smoked salmon", "Laundry detergent"]
const machines = ["port stabiliser", "bow thruster", "ballast pump", "lifeboat davit"]

// The same day always gives the same report.
pub fn supply_report(day: Int) -> List<u8> {
  var rng = random.new(u64(day)), text = "DAILY SUPPLY REPORT, voyage day {day}\n"
  for item in stores {
    text.add("{item}: {rng.below(900)} kg remaining on board. ")
    text.add(
      if rng.below(3) == 0 { "Please resupply at the next port.\n" } else { "Sufficient.\n" }
    )
  }

  text.into_bytes()
}

pub fn repair_report(day: Int) -> List<u8> {
  var rng = random.new(u64(day)), text = "MAINTENANCE LOG {day}\n"
  for machine in machines {
    text.add("Inspected the {machine} after {rng.below(5000)} running hours; ")
    text.add(if rng.below(4) == 0 { "seals need replacing.\n" } else { "no defects were found.\n" })
  }

  text.into_bytes()
}

pub fn supply_reports(count: Size) -> List<List<u8>> { List.filled_by(count, supply_report) }

pub fn repair_reports(count: Size) -> List<List<u8>> { List.filled_by(count, repair_report) }

// With few words, generated sentences often share some wording.
pub table Word | text: Str {
  pump         | "pump "
  valve        | "valve "
  leak         | "leak\n"
  one          | "1"
}

pub fn texts_of(sentences: [List<Word>]) -> List<List<u8>> {
  sentences.map(sentence => sentence.map(word => word.text).join("").into_bytes())
}
