// A millwright's verdict on what holds a mill back.
import ./design { Design, Setting }
import ./pond { Day, night_watches }

pub table Verdict | advice: Str {
  drowned         | "The pond below has drowned this mill."
  stalled         | "This wheel can't turn here. It has too little fall, or too much backwater."
  underpowered    | "There's too little power here to turn these machines at all."
  works_full      | "The works run flat out all day. Larger ones could use more of the river's power."
  wheel_full      | "The wheel takes all that it can, all day. A broader wheel or a higher dam would give more."
  wasting_nights  | "The works could use more power, and the night's water is running to waste."
  short_of_power  | "The works could use more power, from a higher dam or a better wheel."
}

pub fn verdict(design: Design, seat: Setting, day: Day) -> Verdict {
  shift = day[night_watches..]
  if seat.fall == 0 { return :drowned }
  if design.wheel.efficiency_in(seat) == 0 { return :stalled }
  if shift.all(it => it.used == 0) { return :underpowered }
  if shift.all(it => design.power(seat, it.used) == design.works.most_power) { return :works_full }
  if shift.all(it => it.used == design.wheel.intake) { return :wheel_full }
  if design.ponds_at_night { :short_of_power } else { :wasting_nights }
}
