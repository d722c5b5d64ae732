// A set of moments, kept as a sorted list of spans. Spans that overlap are merged, so the list is
// usually short, and a moment is looked up by binary search.
import ./block { End, is_later, is_running, later_of }

// The moments that are later than `after`, and earlier than `end`.
pub data Span { after: Moment, end: End }

pub spec fn Span.holds(self, time: Moment) -> Bool { @after < time and is_running(@end, time) }

pub type Spans { spans: List<Span> }
  claim every span in @spans { is_later(span.end, :at(span.after)) }
  claim every later in 0..@spans.size {
    every earlier in 0..later { not is_later(@spans[earlier].end, :at(@spans[later].after)) }
  }

pub spec fn Spans.holds(self, time: Moment) -> Bool {
  any span in @spans { span.holds(time) }
}

pub fn Spans.new() -> Spans { Spans { spans: [] } }

pub fn Spans.has(self, time: Moment) -> Bool {
  claim result == @holds(time)

  begun = @spans.partition_point(span => span.after < time)
  begun > 0 and is_later(@spans[begun - 1].end, :at(time))
}

pub fn Spans.add(edit self, span: Span) {
  claim every time: Moment { @holds(time) == ((old self).holds(time) or span.holds(time)) }

  if not is_later(span.end, :at(span.after)) { return }

  // The spans in `from..to` overlap the new one.
  from = @spans.partition_point(other => not is_later(other.end, :at(span.after)))
  to = @spans.partition_point(other => is_later(span.end, :at(other.after)))
  if from == to { return @spans.insert(from, span) }

  @spans[from] = Span {
    after: min(@spans[from].after, span.after),
    end: later_of(@spans[to - 1].end, span.end),
  }

  @spans.remove_range(from + 1, to)
}
