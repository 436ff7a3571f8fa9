// The mill buildings, which stand on the far bank behind their dams.
import ../rules/design { Design, Works }
import ../rules/river { Mill }
import ../rules/valley { Site }
import ./layout { bed_y, dam_x, pixels_per_foot }

const bay_width = 13
const floor_height = 15

data Shape { bays: Int, floors: Int, wall: Literal }

table shape_of(works: Works) -> Shape {
  :gristmill      => Shape { bays: 3, floors: 1, wall: "#dcc49a" }
  :flour_mill     => Shape { bays: 4, floors: 2, wall: "#f2e8d0" }
  :merchant_mill  => Shape { bays: 5, floors: 4, wall: "#e2dccd" }
  :fulling_mill   => Shape { bays: 4, floors: 1, wall: "#cf9470" }
  :woolen_mill    => Shape { bays: 6, floors: 3, wall: "#c67c5a" }
  :cotton_factory => Shape { bays: 11, floors: 5, wall: "#b96a4c" }
}

// A little above the top of a mill's roof.
pub fn roof_y(site: Site, design: Design) -> Int {
  bed_y(site) - design.dam * pixels_per_foot - shape_of(design.works).floors * floor_height - 42
}

pub view Building(site: Site, mill: Mill, is_running: Bool) {
  live shape = shape_of(mill.design.works)
  live half = (@shape.bays * bay_width + 8) / 2
  live tall = @shape.floors * floor_height + 8
  live footing = mill.design.dam * pixels_per_foot + 5

  <g
    class="building miller-{mill.owner.name}"
    class.running={is_running}
    transform="translate({dam_x(site) + 40 - @half} {bed_y(site) - @footing})"
  >
    <rect class="footing" x={-@half} width={@half * 2} height={@footing + 20}/>
    <rect class="wall" fill={@shape.wall} x={-@half} y={-@tall} width={@half * 2} height={@tall}/>
    <path class="windows" d={windows(@shape, 8 - @half)}/>
    <g transform="translate(0 {-@tall})">
      match mill.design.works.trade {
        :grain => <Gable half={@half}/>
        :cloth => <Belfry half={@half}/>
      }
    </g>
  </g>
}

fn windows(shape: Shape, left: Int) -> Text {
  var path = ""
  for floor in 1..=shape.floors {
    for bay in 0..shape.bays {
      path.add("M {left + bay * bay_width - 1} {-floor * floor_height - 1} h 6 v 9 h -6 Z ")
    }
  }

  path
}

// A grain mill has a steep roof, with a loft door for the sack hoist.
view Gable(half: Int) {
  <path class="roof" d="M {-half - 5} 1 L 0 {-half * 4 / 5 - 2} L {half + 5} 1 Z"/>
  <rect class="trim" x="-3" y="-11" width="6" height="8"/>
}

// A cloth mill has a bell to call the hands to work.
view Belfry(half: Int) {
  <rect class="trim" x="-5" y="-22" width="10" height="13"/>
  <path class="roof" d="M {-half - 4} 1 l 10 -12 H {half - 6} l 10 12 Z M -8 -22 l 8 -10 l 8 10 Z"/>
  <path d="M -2 -13 v -4 a 2 2 0 0 1 4 0 v 4 Z"/>
}

// The outline of a mill that a plan would clear away, crossed out.
pub view Ghost(site: Site, mill: Mill) {
  <g class="doomed" data-site={site}>
    <Building site={site} mill={mill} is_running={false}/>
    <path
      class="cross"
      transform="translate({dam_x(site) + 12} {bed_y(site) - mill.design.dam * pixels_per_foot - 16})"
      d="M -15 -15 l 30 30 m 0 -30 l -30 30"
    />
  </g>
}
