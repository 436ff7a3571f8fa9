import random
import ./earnings { outputs }
import ./game { Game }
import ./helpers { crowded_game, gristmill }
import ./river { Mill, Season, flow, setting }
import ./valley { DamHeight, site_count }

fn judge(
  wheel: Wheel,
  works: Works,
  fall: Size,
  units: Size,
  ponds_at_night: Bool = false,
) -> Verdict {
  design = Design { dam: 6, wheel, works, ponds_at_night }
  seat = Setting { fall, backwater: 6 - fall }
  verdict(design, seat, pond.run_day(List.filled(12, units), design.thirst(seat)))
}

expect judge(:breast, :gristmill, 0, 18) == :drowned
expect judge(:overshot, :gristmill, 6, 18) == :stalled
expect judge(:breast, :woolen_mill, 6, 18) == :underpowered
expect judge(:breast, :gristmill, 6, 18) == :works_full
expect judge(:undershot, :flour_mill, 6, 40) == :wheel_full
expect judge(:breast, :flour_mill, 6, 18) == :wasting_nights
expect judge(:breast, :flour_mill, 6, 18, ponds_at_night: true) == :short_of_power

// A mill at a site whose dam can stand 24 ft. Whatever its dam, it's given 8 ft of fall.
fn note_at(dam: DamHeight, wheel: Wheel, units: Size, date: Int) -> Text {
  design = Design { dam, wheel, works: :merchant_mill, ponds_at_night: true }
  seat = Setting { fall: 8, backwater: 0 }
  note(9, design, seat, run_day(List.filled(12, units), design.thirst(seat)), date)
}

test "a full wheel is told of a wheel and a dam just when there's one to be had" {
  (dam, wheel, date, advice) = each<(DamHeight, Wheel, Int, Text)>(
    (23, :undershot, 1839, " A broader wheel or a higher dam would give more."),
    (24, :undershot, 1839, " A broader wheel would give more."),
    (23, :breast, 1839, " A higher dam would give more."),
    (24, :breast, 1839, ""),
    (24, :breast, 1840, " A better wheel would give more."),
  )
  expect note_at(dam, wheel, 60, date) == "The wheel takes all that it can, all day." + advice
}

test "so is a mill that's short of power" {
  (dam, date, ending) = each<(DamHeight, Int, Text)>(
    (23, 1840, "from a higher dam or a better wheel."),
    (24, 1840, "from a better wheel."),
    (23, 1839, "from a higher dam."),
    (24, 1839, "but there's too little water."),
  )
  expect note_at(dam, :overshot, 10, date) == "The works could use more power, " + ending
}

fn note_on(game: Game, site: Site, design: Design, season: Season) -> Text {
  note(site, design, setting(game.river, site), flow(game.river, season)[site], game.date())
}

fn goods(game: Game, site: Site, design: Design, season: Season) -> Int {
  made = outputs(game.supposing(site, Mill { owner: :you, design }).river)[site] else return 0
  [made.freshet, made.ordinary, made.drought][Int(season)]
}

test "a note advises just what the game would let you build, and only a wheel that makes more" {
  var rng = random.new(1)
  for seed in 0..3000 {
    site = rng.below(site_count)
    design = Design {
      dam: if rng.below(2) == 0 { dam_limit(site) } else { 1 + rng.below(dam_limit(site)) },
      wheel: Wheel.all[rng.below(Wheel.all.size)],
      works: Works.all[rng.below(Works.all.size)],
      ponds_at_night: rng.below(4) > 0,
    }

    game = crowded_game(u32(seed)).supposing(site, Mill { owner: :you, design })
    season = Season.all[rng.below(Season.all.size)]
    words = note_on(game, site, design, season).lower_ascii()

    has_larger_works = design.works != :cotton_factory
    has_higher_dam =
      design.dam < 24 and may_build(game, site, Design { ..gristmill(site), dam: design.dam + 1 })
    gainers = Wheel.all.filter(wheel => {
      refitted = Design { ..design, wheel }
      may_build(game, site, refitted)
        and goods(game, site, refitted, season) > goods(game, site, design, season)
    })

    // Each is advised only if it's there to be had, and always when it's what the mill lacks.
    lacks_power = words.contains("all that it can")
      or (words.contains("could use more power") and not words.contains("night's water"))
    advises_a_wheel = words.contains("better wheel") or words.contains("broader wheel")
    expect words.contains("larger") == (words.contains("flat out") and has_larger_works)
    expect words.contains("higher dam") == (lacks_power and has_higher_dam)
    expect advises_a_wheel == (lacks_power and not gainers.is_empty())
    if words.contains("broader") { expect gainers.any(it => it.intake > design.wheel.intake) }
  }
}

fn may_build(game: Game, site: Site, design: Design) -> Bool {
  game.obstacle(site, Mill { owner: :you, design }, 0) is none
}
