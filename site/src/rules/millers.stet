import json { Json }

pub const miller_count = 5

// A miller holds out for a margin over their loss. It's a percentage, which changes from year to
// year between `least_margin` and `most_margin`.
pub table Miller | title: Str | full_name: Str   | temper: Str                       | least_margin: u8 | most_margin: u8 {
  you            | "You"      | "You"            | ""                                | 25               | 25
  crane          | "Crane"    | "Josiah Crane"   | "drives a hard bargain"           | 30               | 50
  thayer         | "Thayer"   | "Abigail Thayer" | "usually meets you halfway"       | 15               | 30
  pike           | "Pike"     | "Ezra Pike"      | "is as changeable as the weather" | 0                | 50
  lyman          | "Lyman"    | "Mercy Lyman"    | "hates to quarrel"                | 0                | 15
}

pub Miller is Json

pub fn rivals() -> List<Miller> { Miller.all.filter(miller => miller != :you) }

pub fn Miller.mid_sentence(self) -> Str {
  if self == :you { "you" } else { @title }
}

pub type Dollars = Int where it >= 0

// An amount for each miller, in the order of the table above.
pub type Amounts = List<Dollars> where it.size == miller_count

pub const no_payments: Amounts = List.filled(miller_count, 0)
