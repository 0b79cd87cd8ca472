fn hour_from(starts: Int) -> Span { Span { starts, minutes: 60 } }

test "a fire is free up to the minute that it's taken, and from the minute that it's left" {
  var diary = Diary()
  diary.book(:fire, 1, hour_from(600))
  expect diary.vacancy(:fire, 1, hour_from(each(540, 660))) == :free(1)
  expect diary.vacancy(:fire, 1, hour_from(each(541, 600, 659))) == :taken(540)
  expect diary.vacancy(:fire, 2, hour_from(600)) == :free(2)
  expect diary.vacancy(:pot(1), 1, hour_from(600)) == :free(1)
}

test "the diary agrees with a list of every minute that's taken" (wanted: List<(i8, u8)>) {
  var diary = Diary(), taken = Set<(Int, Int)>()
  for (starts, length) in wanted {
    span = Span { starts, minutes: length % 40 + 1 }
    minutes = List.filled_by(span.minutes, at => span.starts + at)
    free = [1, 2, 3].first_where(number => minutes.all(minute => not taken.has((number, minute))))
    match diary.vacancy(:fire, 3, span) {
      :free(number) => {
        expect free == number
        diary.book(:fire, number, span)
        for minute in minutes { taken.add((number, minute)) }
      }
      :taken(try_at) => { expect free is none and try_at < span.starts }
    }
  }
}
