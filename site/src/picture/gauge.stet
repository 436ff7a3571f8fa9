// A measuring staff, sixty feet tall, that shows whose wheel has each stretch of the fall.
import ../rules/fall
import ../rules/river { River, dams }
import ../rules/valley { Site, all_sites, lake_level }
import ./layout { dam_x, pixels_per_foot, y_of }

const left = 1416
const thickness = 12

pub view Gauge(river: River, selected: Site) {
  <g class="gauge">
    <rect class="board" x={left - 22} y={y_of(lake_level) - 25} width="42" height="337" rx="4"/>
    <text x={left + thickness} y={y_of(lake_level) - 10}>"Feet"</text>
    <rect x={left} y={y_of(lake_level)} width={thickness} height={lake_level * pixels_per_foot}/>
    for feet in 0..=lake_level by 12 { <text x={left - 5} y={y_of(feet) + 4}>"{feet}"</text> }
    for site in all_sites {
      mill = river[site] else continue
      stretch = fall.stretch(dams(river), site)
      <g class="miller-{mill.owner.name}">
        <rect
          data-site={site}
          x={left}
          y={y_of(stretch.top)}
          width={thickness}
          height={stretch.feet() * pixels_per_foot}
        />
        if site == selected {
          <path d="M {dam_x(site) + 44} {y_of(stretch.top)} H {left} V {y_of(stretch.bottom)} H {dam_x(site) + 44}"/>
        }
      </g>
    }
  </g>
}
