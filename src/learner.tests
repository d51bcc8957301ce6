import ./samples { repair_reports, supply_report, supply_reports }

test "what's learned shrinks a report that wasn't studied to under a fifth" {
  added = study([], supply_reports(20)).added
  report = supply_report(100)
  expect encoded_size(added, [report]) * 5 < report.size
}

test "a phrase that only breaks even isn't added" {
  // Each of two uses saves a byte less than the text, and the entry costs a byte more.
  expect study([], ["abc".bytes, "abc".bytes]).added.is_empty()
  expect study([], ["abcd".bytes, "abcd".bytes]).added == ["abcd".bytes]
}

test "no reports, or empty ones, teach nothing" {
  expect study([], []).added.is_empty()
  expect study([], [[], []]).added.is_empty()
}

test "known phrases aren't learned again, and new wording is" {
  known = study([], supply_reports(20)).added
  expect study(known, supply_reports(20)).added.is_empty()
  added = study(known, supply_reports(20) + repair_reports(20)).added
  expect added.any(phrase => phrase.contains("running hours"))
  expect not added.any(phrase => phrase.contains("remaining on board"))
}

test "boilerplate that's longer than a phrase is all learned" {
  notice = List.filled_by(300, n => "clause{n}").join(" ").into_bytes()
  expect encoded_size(study([], [notice, notice, notice]).added, [notice]) < 30
}

table Word | text: Str {
  pump     | "pump "
  valve    | "valve "
  leak     | "leak\n"
  one      | "1"
}

fn texts_of(sentences: [List<Word>]) -> List<List<u8>> {
  sentences.map(sentence => sentence.map(word => word.text).join("").into_bytes())
}

test "a first dictionary saves more than its entries cost" (sentences: List<List<Word>>) {
  reports = texts_of(sentences)
  added = study([], reports).added
  cost = added.sum(phrase => 1 + phrase.size)
  expect added.is_empty() or encoded_size(added, reports) + cost < encoded_size([], reports)
}
