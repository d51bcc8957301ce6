// Report numbers, as runs of consecutive ones.

pub data Span { first: Size, last: Size }

pub fn of(rising: [Size]) -> List<Span> {
  var spans = List<Span>()
  for number in rising {
    if edit spans.last() is some(span) and span.last + 1 == number {
      span.last = number
    } else {
      spans.push(Span { first: number, last: number })
    }
  }

  spans
}

pub fn numbers(spans: [Span]) -> List<Size> {
  var found = List<Size>()
  for span in spans {
    for number in span.first..=span.last { found.push(number) }
  }

  found
}

// The numbers that these leave out, from 1 up to the last of them or to `last` if that's higher.
pub fn gaps(rising: [Size], last: Size) -> List<Span> {
  var spans = List<Span>(), previous: Size = 0
  for number in rising {
    if number > previous + 1 { spans.push(Span { first: previous + 1, last: number - 1 }) }
    previous = number
  }

  if previous < last { spans.push(Span { first: previous + 1, last }) }
  spans
}

// As in "1, 4-6".
pub fn text(spans: [Span]) -> Text {
  spans
    .map(span => if span.first == span.last { "{span.first}" } else { "{span.first}-{span.last}" })
    .join(", ")
}
