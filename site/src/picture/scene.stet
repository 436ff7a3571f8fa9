// The river and its mills during one watch.
import ../rules/design { Design }
import ../rules/fall
import ../rules/pond { Day, Passage, Watch, is_working }
import ../rules/river { River, dams, setting }
import ../rules/valley { Site, all_sites, lake_level }
import ./bubbles { Complaint }
import ./buildings { Building }
import ./landscape { Ground }
import ./layout { bed_y, channel_depth, dam_x, pixels_per_foot, y_of }
import ./wheels { WheelDrawing }

pub view RiverScene(river: River, days: List<Day>, watch: Watch) {
  live surfaces =
    all_sites.map(site => y_of(fall.crest(dams(river), site)) + drawdown(days[site], watch))

  for site in reverse all_sites {
    mill = river[site] else continue
    <Building site={site} mill={mill} is_running={days[site][watch].used > 0}/>
  }
  for site in all_sites {
    mill = river[site] else continue
    <Machinery
      site={site}
      design={mill.design}
      surface={@surfaces[site]}
      passage={days[site][watch]}
    />
  }

  // The water is drawn over the wheels, so that backwater can be seen climbing them.
  <g class="water">
    <rect y={y_of(lake_level)} width="100" height="50"/>
    <rect x={dam_x(9)} y={y_of(0)} width="200" height="60"/>
    for site in reverse all_sites {
      <path
        class="stream"
        d={stream(site)}
        stroke-width={2.0 * thickness(days[site][watch].arriving)}
      />
      if setting(river, site).fall > 0 {
        <rect
          class="pond"
          data-site={site}
          y={@surfaces[site]}
          x="-4"
          width={dam_x(site)}
          height="140"
        />
      }
    }
  </g>
  for site in all_sites {
    if days[site][watch].arriving > 0 {
      <path class="ripples" d={stream(site)} transform="translate(0 -3)"/>
    }
    mill = river[site] else continue
    <Dam site={site} feet={mill.design.dam}/>
  }
  <Ground/>
  for site in all_sites {
    if is_working(watch) and days[site][watch].used == 0 { <Complaint river={river} site={site}/> }
  }
}

// How many pixels a pond's surface has sunk. It's only for show, since a mill's fall is measured
// from the top of its dam.
fn drawdown(day: Day, watch: Watch) -> Int {
  fullest = day.map(passage => passage.stored).max() else 0
  if fullest == 0 { 0 } else { 7 * (fullest - day[watch].stored) / fullest }
}

fn thickness(units: Int) -> F64 { F64(units).sqrt() * 1.35 }

fn stream(site: Site) -> Text {
  "M {max(90, dam_x(site - 1))} {layout.reach_top(site)} {layout.reach(site)}"
}

view Dam(site: Site, feet: Int) {
  live tall = feet * pixels_per_foot + channel_depth + 1

  <g transform="translate({dam_x(site)} {bed_y(site) + channel_depth})">
    <path class="dam" d="M 0 1 V {-@tall} h -7 L {-10 - feet / 2} 1 Z"/>
    <path class="courses" d="M -4 0 V {-@tall}"/>
  </g>
}

// A wheel, the water that drives it, and the water that's spilled past it.
view Machinery(site: Site, design: Design, surface: Int, passage: Passage) {
  live radius = match design.wheel {
    :undershot | :turbine => 17
    :breast => (design.dam * 7 / 2).clamp(16, 30)
    :overshot => (design.dam * 5 / 2 - 1).clamp(14, 32)
  }

  live hub_y = bed_y(site) + 3 - @radius
  live spill = "M -4 {surface + 3} q 9 0 9 12 V {bed_y(site) + channel_depth}"
  live race = match design.wheel {
    :undershot => "M -4 {bed_y(site) - 6} q 10 8 46 9"
    :breast => "M -4 {@hub_y - 2} h 7 a {@radius} {@radius} 0 0 0 {@radius} {@radius + 2} h 14"
    :overshot => "M -4 {@hub_y - @radius - 1} H {@radius + 5} a {@radius} {@radius} 0 0 1 {@radius} {@radius} v {@radius + 12}"
    :turbine => "M -4 {@hub_y - 11} h 24 v 20 q 6 8 26 8"
  }

  <g class="machinery" data-site={site} transform="translate({dam_x(site)} 0)">
    <Torrent course={@spill} units={passage.spilled}/>
    <Torrent course={@race} units={passage.used}/>
    <g transform="translate({@radius + 4} {@hub_y}) scale({F64(@radius) / 20.0})">
      <WheelDrawing wheel={design.wheel} is_turning={passage.used > 0}/>
    </g>
  </g>
}

view Torrent(course: Str, units: Int) {
  <path class="torrent" d={course} stroke-width={thickness(units)}/>
  if units > 0 { <path class="ripples fast" d={course}/> }
}
