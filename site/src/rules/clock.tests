test "a time is read on either clock" {
  expect read_time(each("2 pm", "2:00 pm", " 2.00PM ", "02:00 p.m.", "14:00")) == 840
  expect read_time(each("12:05 am", "00:05")) == 5 and read_time(each("12:05 pm", "12:05")) == 725
  expect read_time("02:00") == 120 and read_time("23:59") == 1439
}

test "a time that could be two, or is none, is refused" {
  expect read_time(each("2", "14", "2:00", "2:5 pm", "2:60 pm", "13 pm", "0 am", "24:00")) is none
  expect read_time(each("", "pm", "-2 pm", "2:00:00 pm", "noon", "9223372036854775807 pm")) is none
}

test "every time of day reads back as it's written" {
  for minute in 0..1440 { expect read_time(time(minute)) == minute }
}

test "nothing that she types is too odd to be refused" (typed: Text) { _ = read_time(typed) }

test "midnight belongs to the day that it begins" {
  expect [750, 720, 15, 0].map(time) == ["12:30 pm", "12:00 pm", "12:15 am", "12:00 am"]
  expect [-1, -1440, -1441].map(time)
    == ["11:59 pm the day before", "12:00 am the day before", "11:59 pm 2 days before"]
}

test "a length leaves out what it has none of" {
  expect [0, 1, 60, 61, 210].map(length)
    == ["0 minutes", "1 minute", "1 hour", "1 hour 1 minute", "3 hours 30 minutes"]
}
