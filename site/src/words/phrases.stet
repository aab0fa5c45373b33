// Small pieces of English.
import ../rules/sounds { Strokes }

pub fn capitalized(text: Str) -> Text {
  first = text.first_bytes(1)
  first.upper_ascii() + text[first.size..]
}

// What goes before an item in a list such as "a, b and c".
pub fn joiner(index: Int, count: Int) -> Text {
  if index == 0 { "" } else if index == count - 1 { " and " } else { ", " }
}

pub fn listed(items: [Text]) -> Text {
  List.filled_by(items.size, i => joiner(i, items.size) + items[i]).join("")
}

expect listed([]) == "" and listed(["a"]) == "a" and listed(["a", "b", "c"]) == "a, b and c"

pub table strokes_in_words(strokes: Strokes) -> Str {
  1    => "one stroke"
  2    => "two strokes"
  3    => "three strokes"
  4    => "four strokes"
  else => "five strokes"
}

pub fn clock_time(time: Int) -> Text {
  (day, hour, minute) = (time / (24 * 60) + 1, time / 60 % 24, time % 60)
  half = if hour < 12 { "am" } else { "pm" }
  on_the_clock = "{(hour + 11) % 12 + 1}:{minute.zero_pad(2)} {half}"
  if day == 1 { on_the_clock } else { "{on_the_clock} on day {day}" }
}

expect clock_time(360) == "6:00 am" and clock_time(730) == "12:10 pm"
expect clock_time(1430) == "11:50 pm" and clock_time(1440) == "12:00 am on day 2"
