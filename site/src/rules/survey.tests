import random
import ./design { Wheel, Works }
import ./earnings { outputs }
import ./game { Game }
import ./helpers { crowded_game, gristmill }
import ./river { Mill, Season, flow, setting }
import ./valley { Site, dam_limit, site_count }

fn judge(
  wheel: Wheel,
  works: Works,
  fall: Size,
  units: Size,
  ponds_at_night: Bool = false,
) -> Verdict {
  design = Design { dam: 6, wheel, works, ponds_at_night }
  seat = Setting { fall, backwater: 6 - fall }
  verdict(design, seat, pond.run_day(List.filled(12, units), design.thirst(seat)))
}

expect judge(:breast, :gristmill, 0, 18) == :drowned
expect judge(:overshot, :gristmill, 6, 18) == :stalled
expect judge(:breast, :woolen_mill, 6, 18) == :underpowered
expect judge(:breast, :gristmill, 6, 18) == :works_full
expect judge(:undershot, :flour_mill, 6, 40) == :wheel_full
expect judge(:breast, :flour_mill, 6, 18) == :wasting_nights
expect judge(:breast, :flour_mill, 6, 18, ponds_at_night: true) == :short_of_power

fn note_on(game: Game, site: Site, design: Design, season: Season) -> Text {
  verdict(design, setting(game.river, site), flow(game.river, season)[site]).advice
}

fn goods(game: Game, site: Site, design: Design, season: Season) -> Int {
  made = outputs(game.supposing(site, Mill { owner: :you, design }).river)[site] else return 0
  [made.freshet, made.ordinary, made.drought][Int(season)]
}

test "a note advises just what the game would let you build, and only a wheel that makes more" {
  var rng = random.new(1)
  for seed in 0..3000 {
    site = rng.below(site_count)
    design = Design {
      dam: if rng.below(2) == 0 { dam_limit(site) } else { 1 + rng.below(dam_limit(site)) },
      wheel: Wheel.all[rng.below(Wheel.all.size)],
      works: Works.all[rng.below(Works.all.size)],
      ponds_at_night: rng.below(4) > 0,
    }

    game = crowded_game(u32(seed)).supposing(site, Mill { owner: :you, design })
    season = Season.all[rng.below(Season.all.size)]
    note = note_on(game, site, design, season).lower_ascii()

    has_larger_works = design.works != :cotton_factory
    has_higher_dam =
      design.dam < 24 and may_build(game, site, Design { ..gristmill(site), dam: design.dam + 1 })
    better_wheels = Wheel.all.filter(wheel => {
      refitted = Design { ..design, wheel }
      may_build(game, site, refitted)
        and goods(game, site, refitted, season) > goods(game, site, design, season)
    })

    // Each is advised only if it's there to be had, and always when it's what the mill lacks.
    lacks_power = note.contains("all that it can")
      or (note.contains("could use more power") and not note.contains("night's water"))
    advises_a_wheel = note.contains("better wheel") or note.contains("broader wheel")
    expect note.contains("larger") == (note.contains("flat out") and has_larger_works)
    expect note.contains("higher dam") == (lacks_power and has_higher_dam)
    expect advises_a_wheel == (lacks_power and not better_wheels.is_empty())
    if note.contains("broader") {
      expect better_wheels.any(it => it.intake > design.wheel.intake)
    }
  }
}

fn may_build(game: Game, site: Site, design: Design) -> Bool {
  game.obstacle(site, Mill { owner: :you, design }, 0) is none
}
