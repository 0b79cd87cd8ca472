// When each fire and each pot is taken. Times are in minutes, as in clock.stet.

// Things that can stand in for one another: the fires, or the pots of one size. Each has a number,
// from 1.
pub type Kind = fire | pot(id: Int)

pub data Span { starts: Int, minutes: Int } where minutes > 0

fn Span.ends(self) -> Int { @starts + @minutes }

pub spec fn Span.has(self, minute: Int) -> Bool { @starts <= minute < @starts + @minutes }

pub type Diary { taken: Map<(Kind, Int), List<Span>> }
  claim every _, spans in @taken { are_in_order(spans) }
  claim every kind: Kind {
    every number: Int {
      every minute: Int { @uses(kind, number, minute) <= 1 }
    }
  }

spec fn are_in_order(spans: [Span]) -> Bool {
  every later in 0..spans.size {
    every earlier in 0..later { spans[earlier].ends() <= spans[later].starts }
  }
}

spec fn Diary.spans(self, kind: Kind, number: Int) -> [Span] { @taken.get((kind, number)) else [] }

// How many things the fire or the pot is wanted for in this minute.
pub spec fn Diary.uses(self, kind: Kind, number: Int, minute: Int) -> Int {
  @spans(kind, number).count(span => span.has(minute))
}

pub spec fn Diary.is_free(self, kind: Kind, number: Int, starts: Int, minutes: Int) -> Bool {
  every span in @spans(kind, number) { span.ends() <= starts or starts + minutes <= span.starts }
}

pub fn Diary.new() -> Diary {
  claim every kind: Kind {
    every number: Int {
      every minute: Int { result.uses(kind, number, minute) == 0 }
    }
  }

  Diary { taken: Map() }
}

pub fn Diary.book(edit self, kind: Kind, number: Int, span: Span) {
  proved require @is_free(kind, number, span.starts, span.minutes)
  claim every other: Kind {
    every which: Int {
      every minute: Int {
        @uses(other, which, minute)
          == (old self).uses(other, which, minute)
            + Int(other == kind and which == number and span.has(minute))
      }
    }
  }

  claim every other: Kind {
    every which: Int {
      other == kind or identical(@spans(other, which), (old self).spans(other, which))
    }
  }

  insert_in_order(edit @taken.get_or_insert((kind, number), []), span)
}

fn insert_in_order(edit spans: List<Span>, span: Span) {
  proved require are_in_order(spans)
  proved require every other in spans { other.ends() <= span.starts or span.ends() <= other.starts }
  claim are_in_order(spans)
  claim every minute: Int {
    spans.count(it => it.has(minute))
      == (old spans).count(it => it.has(minute)) + Int(span.has(minute))
  }

  at = spans.partition_point(it => it.ends() <= span.starts)

  // It goes after all that have ended, and so before all the rest.
  prove every before in 0..at { spans[before].ends() <= span.starts }
  prove every after in at..spans.size { span.ends() <= spans[after].starts }
  spans.insert(at, span)
}

// If they're all taken, none is free for that long until the start is moved back to `try_at`.
pub type Vacancy = free(number: Int) | taken(try_at: Int)

// Finds the first of `count` fires or pots that's free for the whole span.
pub fn Diary.vacancy(self, kind: Kind, count: Int, span: Span) -> Vacancy {
  require count > 0
  claim match result {
    :free(number) => 1 <= number <= count and @is_free(kind, number, span.starts, span.minutes)
    :taken(try_at) => try_at < span.starts and every starts in try_at + 1..=span.starts {
      every number in 1..=count { not @is_free(kind, number, starts, span.minutes) }
    }
  }

  var try_at = Int.min_value()
  for number in 1..=count {
    clash = @first_clash(kind, number, span) else return :free(number)
    try_at = max(try_at, clash.starts - span.minutes)
  }

  :taken(try_at)
}

fn Diary.first_clash(self, kind: Kind, number: Int, span: Span) -> Span? {
  claim match result {
    none => @is_free(kind, number, span.starts, span.minutes)
    some(clash) =>
      @spans(kind, number).has(clash) and span.starts < clash.ends() and clash.starts < span.ends()
  }

  spans = try @taken.get((kind, number))
  next = try spans.get(spans.partition_point(it => it.ends() <= span.starts))
  if next.starts < span.ends() { next } else { none }
}
