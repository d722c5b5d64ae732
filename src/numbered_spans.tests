import ./samples { day }

type Day = Int where 0 <= it <= 6
type Number = Size where it < 200

test "a moment is found just if it's in a span with a low enough number" (
  added: List<(Day, Day, Number)>,
) {
  var spans = NumberedSpans()
  for (after, end, number) in added {
    spans.add(Span { after: day(after), end: :at(day(end)) }, number)
  }

  for today in 0..=6 {
    for up_to in 0..260 {
      expect spans.has(day(today), up_to)
        == added.any(((after, end, number)) => after < today < end and number <= up_to)
    }
  }
}
