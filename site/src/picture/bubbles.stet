// A word from each mill that stands idle in working hours, to say why.
import ../rules/river { River, setting }
import ../rules/valley { Site }
import ./buildings { roof_y }
import ./layout { dam_x }

pub view Complaint(river: River, site: Site) {
  mill = river[site] else return
  seat = setting(river, site)

  <g class="bubble" transform="translate({dam_x(site) + 16} {max(28, roof_y(site, mill.design))})">
    <path
      fill="#fffaee"
      stroke="#b02a1a"
      d="M 0 0 l -5 -7 h -26 a 9 9 0 0 1 0 -18 h 62 a 9 9 0 0 1 0 18 h -26 Z"
    />
    <text y="-12" fill="#b02a1a" font-size="11" font-weight="700" text-anchor="middle">
      if seat.fall == 0 {
        "Drowned!"
      } else if mill.design.thirst(seat).most == 0 {
        "Can't turn!"
      } else {
        "Low water!"
      }
    </text>
  </g>
}
