import ./design { Wheel, Works }

fn judge(
  wheel: Wheel,
  works: Works,
  fall: Size,
  units: Size,
  ponds_at_night: Bool = false,
) -> Verdict {
  design = Design { dam: 6, wheel, works, ponds_at_night }
  seat = Setting { fall, backwater: 6 - fall }
  verdict(design, seat, pond.run_day(List.filled(12, units), design.thirst(seat)))
}

expect judge(:breast, :gristmill, 0, 18) == :drowned
expect judge(:overshot, :gristmill, 6, 18) == :stalled
expect judge(:breast, :woolen_mill, 6, 18) == :underpowered
expect judge(:breast, :gristmill, 6, 18) == :works_full
expect judge(:undershot, :flour_mill, 6, 40) == :wheel_full
expect judge(:breast, :flour_mill, 6, 18) == :wasting_nights
expect judge(:breast, :flour_mill, 6, 18, ponds_at_night: true) == :short_of_power
