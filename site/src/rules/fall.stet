// Shares out the river's drop among the dams.
import ./valley { DamHeight, Site, lake_level, places, site_count }

// The height of the dam at each site, which is 0 where there's none.
pub type Dams = List<DamHeight> where it.size == site_count

// The water that turns a wheel drops from `top` to `bottom`.
pub data Stretch { top: Int, bottom: Int } where 0 <= bottom <= top <= lake_level

pub fn Stretch.feet(self) -> Size { @top - @bottom }

// Whether this includes the foot of fall between `height` and the one above it.
pub fn Stretch.has(self, height: Int) -> Bool { @bottom <= height < @top }

pub fn crest(dams: Dams, site: Site) -> Int { min(places[site].bed + dams[site], lake_level) }

// The level of the water just below a site. Any dam downstream can set it, since a tall one backs
// its pond right over those in between.
pub fn tailwater(dams: Dams, site: Site) -> Int {
  claim places[site].bed <= result <= lake_level
  claim every below in site + 1..site_count { crest(dams, below) <= result }
  claim result == places[site].bed
    or any below in site + 1..site_count { crest(dams, below) == result }

  var level: Int = places[site].bed
  for below in site + 1..site_count { level = max(level, crest(dams, below)) }
  level
}

// How many feet of water are backed up against the wheel at a site.
pub fn backwater(dams: Dams, site: Site) -> Size { tailwater(dams, site) - places[site].bed }

// The stretch that powers the wheel at a site. It's empty if the dam is drowned.
pub fn stretch(dams: Dams, site: Site) -> Stretch {
  claim result.feet() == max(0, crest(dams, site) - tailwater(dams, site))

  top = crest(dams, site)
  Stretch { top, bottom: min(top, tailwater(dams, site)) }
}

pub proof fn no_foot_powers_two_wheels(dams: Dams, one: Site, other: Site, height: Int) {
  claim if stretch(dams, one).has(height) and stretch(dams, other).has(height) { one == other }
}
