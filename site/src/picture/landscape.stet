// The scenery, which no move changes.
import random
import ./layout { height, width }

data Speck { x: Int, y: Int, size: F64 }

// Scatters specks in a band that slopes with the valley, between two distances from the river.
fn scatter(seed: Int, count: Size, from: Int, to: Int) -> List<Speck> {
  var rng = random.new(seed), specks = List<Speck>()
  for _ in 0..count {
    x = rng.below(width)
    river_y = 115 + x * 30 / 100 - x * x / 20_000
    specks.push(Speck {
      x,
      y: river_y + from + rng.below(to - from),
      size: 0.6 + 0.6 * rng.float(),
    })
  }

  specks.sorted_by(speck => speck.y)
}

const trees = scatter(4, 130, -92, -26)
const stones = scatter(9, 110, 40, 330)

pub view Hills() {
  <path
    fill="#a9c1c0"
    d="M 0 20 L 70 4 L 150 36 L 235 14 L 340 62 L 420 52 L 540 112 Q 640 100 740 150 T 960 190 T 1200 232 T 1440 290 V {height} H 0 Z"
  />
  <path
    fill="#93b195"
    d="M 0 38 Q 120 20 240 66 T 480 118 T 740 178 T 1010 226 T 1260 272 T 1440 330 V {height} H 0 Z"
  />
  <path
    fill="#aec288"
    d="M 0 66 Q 150 50 290 118 T 560 184 T 860 250 T 1160 308 T 1440 372 V {height} H 0 Z"
  />
  <path
    fill="#d8c879"
    d="M 560 200 q 80 0 150 30 l -20 36 l -150 -34 Z M 880 268 q 90 6 170 36 l -26 36 l -170 -36 Z M 1170 322 q 70 8 130 30 l -20 30 l -136 -26 Z"
  />
  for index, tree in trees key index { <Tree tree={tree} is_pine={index % 7 * 130 > tree.x}/> }
  <g transform="translate(1368 392)">
    <path fill="#f3ecdc" d="M -16 0 v -13 h 20 v -12 h 8 v 25 Z"/>
    <path fill="#66707a" d="M -18 -13 l 4 -7 h 18 v 7 Z M 3 -25 l 5 -18 l 5 18 Z"/>
  </g>
}

view Tree(tree: Speck, is_pine: Bool) {
  <g transform="translate({tree.x} {tree.y}) scale({tree.size})">
    <path fill="#76664c" d="M -1 0 v -8 h 2 v 8 Z"/>
    if is_pine {
      <path fill="#5b876a" d="M 0 -28 l 6 12 h -3 l 6 12 h -18 l 6 -12 h -3 Z"/>
    } else {
      <path
        fill={if tree.x % 2 == 0 { "#7ba063" } else { "#8dab62" }}
        d="M -6 -5 a 5.5 5.5 0 0 1 -1 -11 a 7 7 0 0 1 14 0 a 5.5 5.5 0 0 1 -1 11 Z"
      />
    }
  </g>
}

const strata: [(Int, Literal); 5] = [
  (0, "#b39468"), (9, "#86694a"), (78, "#785d42"), (150, "#69523c"), (235, "#5b4736"),
]

// The earth in section. It's drawn over the ponds, and so gives them their shape.
pub view Ground() {
  for (depth, color) in strata key depth {
    <path fill={color} transform="translate(0 {depth})" d="{layout.riverbed()} V {height} H -10 Z"/>
  }
  for index, stone in stones key index {
    <ellipse
      cx={stone.x}
      cy={stone.y}
      rx={stone.size * 5.0}
      ry={stone.size * 2.5}
      fill="#fff"
      opacity="0.07"
    />
  }
  <path fill="none" stroke="#4c3a28" stroke-width="1.5" d={layout.riverbed()}/>
}
