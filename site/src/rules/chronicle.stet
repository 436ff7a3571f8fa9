// Puts what the millers do into words.
import json { Json }
import ./design { Design, Wheel }
import ./game { Game, Move }
import ./millers { Amounts, Miller }
import ./valley { Site, places }

pub data Entry { date: Int, miller: Miller, site: Site, text: Text, empties_site: Bool = false }
pub Entry is Json

pub fn dollars(amount: Int) -> Text {
  if amount < 0 { "−${amount.abs().with_commas()}" } else { "${amount.with_commas()}" }
}

pub fn signed_dollars(amount: Int) -> Text {
  if amount > 0 { "+{dollars(amount)}" } else { dollars(amount) }
}

pub fn ordinal(rank: Int) -> Text {
  match rank {
    1 => "1st"
    2 => "2nd"
    3 => "3rd"
    else => "{rank}th"
  }
}

// Joins phrases as in "a, b and c".
pub fn listed(phrases: [Text]) -> Text {
  if phrases.size < 2 { return phrases.join("") }
  "{phrases[..phrases.size - 1].join(", ")} and {phrases[phrases.size - 1]}"
}

// `game` is as it was before the move.
pub fn entry(game: Game, miller: Miller, move: Move) -> Entry {
  (site, deed) = match move {
    :build(site, design, payments) =>
      (site, listed(work(game.river[site]?.design, design) + paid(payments)))
    :buy_out(site) => (
      site,
      "bought {game.river[site]?.owner.mid_sentence() else "nobody"} out for {dollars(game.price_to(miller, site))}",
    )
    :pull_down(site) => (site, "pulled down the mill")
  }

  Entry {
    date: game.date(),
    miller,
    site,
    text: "At {places[site].name}, {miller.mid_sentence()} {deed}.",
    empties_site: move is :pull_down(_),
  }
}

pub table with_article(wheel: Wheel) -> Str {
  :undershot => "an undershot wheel"
  :breast    => "a breast wheel"
  :overshot  => "an overshot wheel"
  :turbine   => "a turbine"
}

fn work(standing: Design?, design: Design) -> List<Text> {
  building = "built a {design.works.title.lower_ascii()}"
  before = standing else return ["bought the site", building]

  // A rival's plan ends with a build, even if clearing the way was all that it needed.
  if design == before { return ["left the mill as it was"] }
  var jobs = List<Text>()
  if design.dam > before.dam { jobs.push("raised the dam to {design.dam} ft") }
  if design.dam < before.dam { jobs.push("lowered the dam to {design.dam} ft") }
  if design.wheel != before.wheel { jobs.push("put in {with_article(design.wheel)}") }
  if design.works != before.works { jobs.push(building) }
  if design.ponds_at_night != before.ponds_at_night {
    jobs.push(if design.ponds_at_night { "began ponding at night" } else { "stopped ponding" })
  }

  jobs
}

fn paid(payments: Amounts) -> List<Text> {
  owed = Miller.all.filter(miller => payments[Int(miller)] > 0)
  owed.map(miller => "paid {miller.mid_sentence()} {dollars(payments[Int(miller)])}")
}

expect (dollars(-1200), signed_dollars(5), signed_dollars(0)) == ("−$1,200", "+$5", "$0")
