// Where things go in the side view of the valley.
import ../rules/valley { Site, lake_level, places, site_count }

pub const width = 1440
pub const height = 500
pub const pixels_per_foot = 5
pub const site_spacing = 124

// The ground is drawn this far under the level of the river, to leave room for the stream.
pub const channel_depth = 7

pub fn y_of(feet: Int) -> Int { 420 - feet * pixels_per_foot }

// The downstream face of a dam. The lake's outlet is where a site numbered -1 would be.
pub fn dam_x(site: Int) -> Int { 176 + site * site_spacing }

pub fn bed_y(site: Site) -> Int { y_of(places[site].bed) }

// These turn the picture's coordinates into percentages, for the HTML that's laid over it.
pub fn across(x: Int) -> F64 { 100.0 * F64(x) / F64(width) }
pub fn down(y: Int) -> F64 { 100.0 * F64(y) / F64(height) }

// The part of a path that follows the riverbed from the site above down to this one.
pub fn reach(site: Site) -> Text {
  (x, from, to) = (dam_x(site), reach_top(site), bed_y(site) + channel_depth)
  "H {x - 74} C {x - 48} {from} {x - 56} {to} {x - 22} {to} H {x}"
}

pub fn reach_top(site: Site) -> Int {
  (if site == 0 { y_of(lake_level) } else { bed_y(site - 1) }) + channel_depth
}

// The whole riverbed, from the bottom of the lake to the bottom of the sea.
pub fn riverbed() -> Text {
  (lip, shore) = (reach_top(0), y_of(0) + channel_depth)
  reaches = List.filled_by(site_count, site => reach(site)).join(" ")
  "M -10 {lip + 34} C 50 {lip + 34} 55 {lip} 90 {lip} {reaches} "
    + "H 1350 C 1385 {shore} 1390 {shore + 34} {width + 10} {shore + 38}"
}
