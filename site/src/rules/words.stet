// Turns of phrase that the chronicle and the whole page share.
import ./design { Wheel }

pub fn dollars(amount: Int) -> Text {
  if amount < 0 { "−${amount.abs().with_commas()}" } else { "${amount.with_commas()}" }
}

pub fn signed_dollars(amount: Int) -> Text {
  if amount > 0 { "+{dollars(amount)}" } else { dollars(amount) }
}

pub fn ordinal(rank: Int) -> Text {
  match rank {
    1 => "1st"
    2 => "2nd"
    3 => "3rd"
    else => "{rank}th"
  }
}

// Joins phrases as in "a, b and c".
pub fn listed(phrases: [Text]) -> Text {
  if phrases.size < 2 { return phrases.join("") }
  "{phrases[..phrases.size - 1].join(", ")} and {phrases[phrases.size - 1]}"
}

pub table with_article(wheel: Wheel) -> Str {
  :undershot => "an undershot wheel"
  :breast    => "a breast wheel"
  :overshot  => "an overshot wheel"
  :turbine   => "a turbine"
}

expect (dollars(-1200), signed_dollars(5), signed_dollars(0)) == ("−$1,200", "+$5", "$0")
