// Times as a cook writes and reads them. They're minutes from the midnight that begins the party's
// day, so an earlier day's are negative.
import ./plan { TimeOfDay }

const day = 24 * 60

// Reads "2 pm", "2:30 pm", "2.30pm" or "14:30". A bare "2:30" is refused, since she may well mean
// the afternoon.
pub fn read_time(typed: Str) -> TimeOfDay? {
  text = typed.lower_ascii().replace(" ", "").replace(".m.", "m").replace(".", ":")
  half = ["am", "pm"].find_where(ending => text.ends_with(ending))
  (hours, minutes) = text.first_bytes(text.size - if half is none { 0 } else { 2 }).cut(':')
  hour = try hours.parse_digits(10)
  minute = if minutes is some(digits) { try two_digits(digits) } else { 0 }
  if minute > 59 or hour > 23 { return none }
  if half is some(halves_gone) {
    if 1 <= hour <= 12 { TimeOfDay.of((halves_gone * 12 + hour % 12) * 60 + minute) } else { none }
  } else {
    if hours.size == 2 and minutes is not none { TimeOfDay.of(hour * 60 + minute) } else { none }
  }
}

fn two_digits(text: Str) -> Int? {
  if text.size == 2 { text.parse_digits(10) } else { none }
}

// As in "12:30 pm", or "9:00 pm the day before".
pub fn time(minute: Int) -> Text {
  hour = minute.floor_mod(day) / 60
  half = if hour < 12 { "am" } else { "pm" }
  on_the_clock = "{(hour + 11) % 12 + 1}:{minute.floor_mod(60).zero_pad(2)} {half}"
  match -minute.floor_div(day) {
    0 => on_the_clock
    1 => "{on_the_clock} the day before"
    days => "{on_the_clock} {days.with_commas()} days before"
  }
}

// As in "3 hours 30 minutes".
pub fn length(minutes: Int) -> Text {
  (hours, rest) = ((minutes / 60).with_noun("hour"), (minutes % 60).with_noun("minute"))
  if minutes < 60 { rest } else if minutes % 60 == 0 { hours } else { "{hours} {rest}" }
}
