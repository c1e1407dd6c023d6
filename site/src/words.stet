// Numbers and times as a sentence would put them.

const small_numbers: List<Text> = [
  "no", "one", "two", "three", "four", "five", "six", "seven", "eight", "nine", "ten", "eleven",
  "twelve",
]

const tens: List<Text> = ["twenty", "thirty", "forty"]

// Small numbers and round ones are spelled out.
pub fn spelled(number: Int) -> Text {
  match number {
    0..=12 => small_numbers[number]
    20 | 30 | 40 => tens[number / 10 - 2]
    else => number.with_commas()
  }
}

pub fn times(count: Int) -> Text {
  match count {
    1 => "once"
    2 => "twice"
    else => "{spelled(count)} times"
  }
}

pub fn capitalized(text: Str) -> Text {
  first = text.first_bytes(1)
  first.upper_ascii() + text[first.size..]
}

// The quilt is shaken at nine in the evening, and each round takes nine minutes.
pub fn minutes_after_noon(round: F64) -> F64 { 9.0 * 60.0 + 9.0 * round }

pub fn clock_time(round: Int) -> Text {
  minutes = minutes_after_noon(F64(round)).to_int_clamped()
  hours = minutes / 60 % 24
  "{(hours + 11) % 12 + 1}:{(minutes % 60).zero_pad(2)} {if hours < 12 { "pm" } else { "am" }}"
}

expect [9, 13, 40, 4320].map(spelled) == ["nine", "13", "forty", "4,320"]
expect [1, 2, 3].map(times) == ["once", "twice", "three times"]
expect capitalized("the baker") == "The baker"

expect [0, 1, 19, 20, 27].map(clock_time)
  == ["9:00 pm", "9:09 pm", "11:51 pm", "12:00 am", "1:03 am"]
