// Report numbers, as runs of consecutive ones.

pub data Span { first: Size, last: Size }

pub fn of(rising: [Size]) -> List<Span> {
  var spans = List<Span>()
  for number in rising {
    if edit spans.last() is some(span) and span.last + 1 == number {
      span.last = number
    } else {
      spans.push(Span { first: number, last: number })
    }
  }

  spans
}

// As in "1, 4-6".
pub fn text(spans: [Span]) -> Text {
  spans
    .map(span => if span.first == span.last { "{span.first}" } else { "{span.first}-{span.last}" })
    .join(", ")
}
