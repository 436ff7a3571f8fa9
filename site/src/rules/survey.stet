// A millwright's verdict on what holds a mill back, and what could be done about it.
import ./almanac { is_invented }
import ./design { Design, Setting, Wheel, Works }
import ./pond { Day, night_watches, run_day }
import ./valley { Site, dam_limit }

type Verdict =
  | drowned
  | stalled
  | underpowered
  | works_full
  | wheel_full
  | wasting_nights
  | short_of_power

fn verdict(design: Design, seat: Setting, day: Day) -> Verdict {
  shift = day[night_watches..]
  if seat.fall == 0 { return :drowned }
  if design.wheel.efficiency_in(seat) == 0 { return :stalled }
  if shift.all(it => it.used == 0) { return :underpowered }
  if shift.all(it => design.power(seat, it.used) == design.works.most_power) { return :works_full }
  if shift.all(it => it.used == design.wheel.intake) { return :wheel_full }
  if design.ponds_at_night { :short_of_power } else { :wasting_nights }
}

// The wheels that can be built by `date`, and would get more power from this day's water.
fn better_wheels(design: Design, seat: Setting, day: Day, date: Int) -> List<Wheel> {
  power = days_power(design, seat, day)
  Wheel.all.filter(wheel => {
    refitted = Design { ..design, wheel }
    its_day = run_day(day.map(it => it.arriving), refitted.thirst(seat))
    is_invented(wheel, date) and days_power(refitted, seat, its_day) > power
  })
}

fn days_power(design: Design, seat: Setting, day: Day) -> Int {
  day.sum(it => design.power(seat, it.used))
}

// The verdict in words, with only such advice as can be followed.
pub fn note(site: Site, design: Design, seat: Setting, day: Day, date: Int) -> Text {
  has_larger_works = Works.all.any(it => it.most_power > design.works.most_power)
  has_higher_dam = design.dam < dam_limit(site)
  wheels = better_wheels(design, seat, day, date)
  match verdict(design, seat, day) {
    :drowned => "The pond below has drowned this mill."
    :stalled => "This wheel can't turn here. It has too little fall, or too much backwater."
    :underpowered => "There's too little power here to turn these machines at all."
    :works_full if has_larger_works =>
      "The works run flat out all day. Larger ones could use more of the river's power."
    :works_full => "The works run flat out all day."
    :wheel_full => {
      kind = if wheels.any(it => it.intake > design.wheel.intake) { "broader" } else { "better" }
      "The wheel takes all that it can, all day." + match (wheels.is_empty(), has_higher_dam) {
        (false, true) => " A {kind} wheel or a higher dam would give more."
        (false, false) => " A {kind} wheel would give more."
        (true, true) => " A higher dam would give more."
        (true, false) => ""
      }
    }
    :wasting_nights => "The works could use more power, and the night's water is running to waste."
    :short_of_power => "The works could use more power, "
      + match (wheels.is_empty(), has_higher_dam) {
        (false, true) => "from a higher dam or a better wheel."
        (false, false) => "from a better wheel."
        (true, true) => "from a higher dam."
        (true, false) => "but there's too little water."
      }
  }
}
