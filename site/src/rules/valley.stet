// The lie of the land, which is the same in every game. Heights are in feet above the sea.

pub const site_count = 10

// The river leaves a lake at this height, so this is all the fall that there is to share.
pub const lake_level = 60

pub const tallest_dam = 24

// Sites are numbered from the lake down to the sea.
pub type Site = Int where 0 <= it < site_count
pub type DamHeight = Int where 0 <= it <= tallest_dam

pub const all_sites: [Site; site_count] = [0, 1, 2, 3, 4, 5, 6, 7, 8, 9]

pub data Place {
  name: Text,
  // The height of the riverbed at the foot of the dam.
  bed: Size,
  // The units of water that join the river here in each watch of a drought.
  brook: Size,
  // A broad valley takes more stone to dam.
  breadth: Size,
}

pub const places: [Place; site_count] = [
  Place { name: "High Force", bed: 52, brook: 5, breadth: 3 },
  Place { name: "Raven Gorge", bed: 44, brook: 0, breadth: 3 },
  Place { name: "Alder Fork", bed: 37, brook: 2, breadth: 4 },
  Place { name: "Otter Leap", bed: 31, brook: 0, breadth: 4 },
  Place { name: "Middle Ford", bed: 25, brook: 2, breadth: 5 },
  Place { name: "Heron Bend", bed: 19, brook: 0, breadth: 5 },
  Place { name: "Two Waters", bed: 14, brook: 3, breadth: 7 },
  Place { name: "Long Meadow", bed: 9, brook: 0, breadth: 8 },
  Place { name: "Broad Reach", bed: 4, brook: 3, breadth: 11 },
  Place { name: "Tide End", bed: 0, brook: 0, breadth: 12 },
]

// The tallest dam that backs no water onto the site above.
pub fn natural_fall(site: Site) -> DamHeight {
  (if site == 0 { lake_level } else { places[site - 1].bed }) - places[site].bed
}

// No dam may stand higher than the lake.
pub fn dam_limit(site: Site) -> DamHeight { min(tallest_dam, lake_level - places[site].bed) }

expect List.filled_by(site_count, site => natural_fall(site)) == [8, 8, 7, 6, 6, 6, 5, 5, 5, 4]
expect (dam_limit(0), dam_limit(2), dam_limit(3)) == (8, 23, 24)
