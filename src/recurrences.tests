import ./samples { Word }

fn picks(texts: [Str], known: [Str] = []) -> List<Text> {
  index = Trie(known.map(phrase => Phrase(copy phrase.bytes)))
  picked = pick_phrases(texts.map(text => copy text.bytes), index, known.size)
  picked.map(phrase => phrase.utf8_lossy())
}

test "the wording around changing numbers is picked, best first" {
  expect picks(["Fresh water on board: 412 tonnes left", "Fresh water on board: 498 tonnes left"])
    == ["Fresh water on board: ", " tonnes left"]
}

test "nothing is picked from text that doesn't repeat enough" {
  expect picks([]).is_empty()
  expect picks(["", ""]).is_empty()
  expect picks(["The starboard stabiliser is leaking"]).is_empty()
  expect picks(["ok", "ok"]).is_empty()
}

test "a phrase doesn't run from one text into the next" {
  expect picks(["galley stores", "!bridge log", "galley stores", "!bridge log"])
    == ["galley stores", "!bridge log"]
}

test "a phrase doesn't end inside a character" {
  expect picks(["Καύσιμα: α", "Καύσιμα: β"]) == ["Καύσιμα: "]
}

test "padding stays with its label" {
  rows = ["Flour", "Dark rum", "Flour", "Dark rum"].map(label => label.pad_end(40))
  expect Set.of(picks(rows.map(row => row[..]))) == Set.of(rows)
}

test "occurrences that overlap count once" {
  expect picks(["ab ab ab"]).is_empty()
  expect free_occurrences([4, 0, 2, 6], 3, List.filled(10, false)) == [0, 4]
}

test "a word that's longer than a phrase is cut" {
  expect picks(["x".repeat(1000)]) == ["x".repeat(255)]
}

test "known phrases are joined, once that saves more than sending them again" {
  known = ["Fresh ", "cod"]

  // Each use saves one number, and the entry costs 10 bytes.
  expect picks(List.filled(10, "Fresh cod"), known).is_empty()
  expect picks(List.filled(11, "Fresh cod"), known) == ["Fresh cod"]
}

test "new wording is picked without a long known phrase that it always leads into" {
  notice = "Keep the fire doors shut. ".repeat(8)
  report = "To all crew: {notice}"
  expect picks(List.filled(30, report[..]), [notice]) == ["To all crew: "]
}

test "a long run of known phrases is cut between words" {
  known = List.filled_by(50, n => "word{10 + n} ")
  report = known.join("")
  expect picks(List.filled(30, report[..]), known.map(word => word[..]))
    == [known[..36].join(""), known[36..].join("")]
}

test "each pick is new, and occurs at least twice" (sentences: List<List<Word>>) {
  texts = sentences.map(sentence => sentence.map(word => word.text).join(""))
  picked = picks(texts.map(text => text[..]))
  expect Set.of(picked).size == picked.size
  for phrase in picked { expect texts.sum(text => text.count(phrase)) >= 2 }
}
