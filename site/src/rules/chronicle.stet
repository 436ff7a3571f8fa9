// Puts what the millers do into words.
import json { Json }
import ./design { Design }
import ./game { Game, Move }
import ./millers { Amounts, Miller }
import ./valley { Site, places }
import ./words { dollars, listed, with_article }

pub data Entry { date: Int, miller: Miller, site: Site, text: Text, empties_site: Bool = false }
pub Entry is Json

// `game` is as it was before the move.
pub fn entry(game: Game, miller: Miller, move: Move) -> Entry {
  (site, deed) = match move {
    :build(site, design, payments) =>
      (site, listed(work(game.river[site]?.design, design) + paid(payments)))
    :buy_out(site) => (
      site,
      "bought {game.river[site]?.owner.mid_sentence() else "nobody"} out for {dollars(game.price_to(miller, site))}",
    )
    :pull_down(site) => (site, "pulled down the mill")
  }

  Entry {
    date: game.date(),
    miller,
    site,
    text: "At {places[site].name}, {miller.mid_sentence()} {deed}.",
    empties_site: move is :pull_down(_),
  }
}

fn work(standing: Design?, design: Design) -> List<Text> {
  building = "built a {design.works.title.lower_ascii()}"
  before = standing else return ["bought the site", building]

  // A rival's plan ends with a build, even if clearing the way was all that it needed.
  if design == before { return ["left the mill as it was"] }
  var jobs = List<Text>()
  if design.dam > before.dam { jobs.push("raised the dam to {design.dam} ft") }
  if design.dam < before.dam { jobs.push("lowered the dam to {design.dam} ft") }
  if design.wheel != before.wheel { jobs.push("put in {with_article(design.wheel)}") }
  if design.works != before.works { jobs.push(building) }
  if design.ponds_at_night != before.ponds_at_night {
    jobs.push(if design.ponds_at_night { "began ponding at night" } else { "stopped ponding" })
  }

  jobs
}

fn paid(payments: Amounts) -> List<Text> {
  owed = Miller.all.filter(miller => payments[Int(miller)] > 0)
  owed.map(miller => "paid {miller.mid_sentence()} {dollars(payments[Int(miller)])}")
}
