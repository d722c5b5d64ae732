// Spans of time, each with a number. They're also merged in batches of neighboring numbers, so that
// few have to be searched to cover all the numbers up to some limit.
import ./spans { Span, Spans }

const batch_size = 64

pub type NumberedSpans { by_number: List<Spans>, by_batch: List<Spans> }
  claim every batch: Int {
    every time: Moment {
      holds_at(@by_batch, batch, time) == any number: Int {
        number / batch_size == batch and holds_at(@by_number, number, time)
      }
    }
  }

spec fn holds_at(list: [Spans], at: Int, time: Moment) -> Bool {
  opaque
  list.get(at) is some(spans) and spans.holds(time)
}

// Says whether that time is in a span whose number is no higher than this.
pub spec fn NumberedSpans.holds(self, time: Moment, up_to: Int) -> Bool {
  opaque
  any number: Int { number <= up_to and holds_at(@by_number, number, time) }
}

pub fn NumberedSpans.new() -> NumberedSpans {
  claim every time: Moment {
    every up_to: Int { not result.holds(time, up_to) }
  }

  NumberedSpans { by_number: [], by_batch: [] }
}

pub fn NumberedSpans.has(self, time: Moment, up_to: Size) -> Bool {
  claim result == @holds(time, up_to)

  batch = up_to / batch_size
  prove every number: Int {
    if holds_at(@by_number, number, time) {
      number >= 0 and holds_at(@by_batch, number / batch_size, time)
    }
  }

  any_has(@by_batch, 0, batch, time) or any_has(@by_number, batch * batch_size, up_to + 1, time)
}

pub fn NumberedSpans.add(edit self, span: Span, number: Size) {
  claim every time: Moment {
    every up_to: Int {
      @holds(time, up_to)
        == ((old self).holds(time, up_to) or (number <= up_to and span.holds(time)))
    }
  }

  add_at(edit @by_number, number, span)
  add_at(edit @by_batch, number / batch_size, span)
}

fn any_has(list: [Spans], from: Size, to: Int, time: Moment) -> Bool {
  claim result == any at: Int { from <= at < to and holds_at(list, at, time) }

  for at in from..min(to, list.size) {
    if list[at].has(time) { return true }
  }

  false
}

fn add_at(edit list: List<Spans>, at: Size, span: Span) {
  claim every each: Int {
    every time: Moment {
      holds_at(list, each, time)
        == (holds_at(old list, each, time) or (each == at and span.holds(time)))
    }
  }

  list.grow_to(at + 1, Spans())
  list[at].add(span)
}
