import json { Json }

pub const miller_count = 5

pub table Miller | title: Str | full_name: Str {
  you            | "You"      | "You"
  crane          | "Crane"    | "Josiah Crane"
  thayer         | "Thayer"   | "Abigail Thayer"
  pike           | "Pike"     | "Ezra Pike"
  lyman          | "Lyman"    | "Mercy Lyman"
}

pub Miller is Json

// Dollars for each miller, in the order of the table above.
pub type Amounts = List<Int> where it.size == miller_count
