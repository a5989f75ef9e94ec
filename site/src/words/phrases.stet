// Small pieces of English that several parts of the page share.
import ../rules/effects { Effect }
import ../rules/times { Minutes }
import ../rules/worksheet { crossed_price }

pub fn minutes_text(minutes: Int) -> Text { minutes.with_noun("minute", "minutes") }

pub fn wait_text(wait: Minutes?) -> Text {
  if wait is some(minutes) { "{minutes} min" } else { "not served" }
}

pub fn effect_text(effect: Effect) -> Text {
  match effect {
    :rescued => "now served"
    :sooner(minutes) => "{minutes} min sooner"
    :same => "no change"
    :later(minutes) => "{minutes} min longer"
    :stranded => "no longer served"
  }
}

// Joins items as in "a, b and c".
pub fn listed(items: [Text]) -> Text {
  if items.size < 2 { return items.join("") }
  "{items[..items.size - 1].join(", ")} and {items[items.size - 1]}"
}

pub fn signed(number: Int) -> Text {
  if number < 0 { "−{-number}" } else { "+{number}" }
}

// Writes a worksheet's value as a textbook would, with M for the crossed-out price.
pub fn value_text(value: Int) -> Text {
  count = count_of_m(value)
  if count == 0 { return "{value}" }
  rest = value - count * crossed_price
  multiple = if count == 1 { "M" } else { "{count}M" }
  if rest == 0 { multiple } else { multiple + signed(rest) }
}

// Writes an amount that's taken away, such as "−4" or "−(M−4)".
pub fn cut_text(value: Int) -> Text {
  is_one_term = count_of_m(value) == 0 or value % crossed_price == 0
  if is_one_term { "−{value_text(value)}" } else { "−({value_text(value)})" }
}

pub fn count_of_m(value: Int) -> Int { (value + crossed_price / 2).floor_div(crossed_price) }

expect [listed([]), listed(["a"]), listed(["a", "b", "c"])] == ["", "a", "a, b and c"]
expect [0, 999_988, 1_000_000, 2_000_003].map(value_text) == ["0", "M−12", "M", "2M+3"]
expect [4, 999_996, 1_000_000].map(cut_text) == ["−4", "−(M−4)", "−M"]
