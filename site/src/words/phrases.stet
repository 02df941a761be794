// Small pieces of English that any sentence may need.

pub fn pearls(count: Int) -> Text {
  claim if 0 <= count < 1000 {
    result == if count == 1 { "1 pearl" } else { "{count} pearls" }
  }

  count.with_noun("pearl", "pearls")
}

// Joins words as in "a, b and c".
pub fn listed(items: [Text], last: Str = "and") -> Text {
  final = items.last() else return ""
  if items.size == 1 { final } else { "{items[..items.size - 1].join(", ")} {last} {final}" }
}

pub fn capitalized(words: Str) -> Text { words[..1].upper_ascii() + words[1..] }

pub fn ordinal(number: Int) -> Text {
  ending = match (number / 10 % 10, number % 10) {
    (1, _) => "th"
    (_, 1) => "st"
    (_, 2) => "nd"
    (_, 3) => "rd"
    else => "th"
  }

  "{number}{ending}"
}

expect [1, 2, 3, 4, 11, 12, 13, 21, 22, 23].map(ordinal)
  == ["1st", "2nd", "3rd", "4th", "11th", "12th", "13th", "21st", "22nd", "23rd"]
