// The side view of the valley, with all that's laid over it.
import ../daylight
import ../desk
import ../rules/valley { all_sites }
import ./gauge { Gauge }
import ./handle { DamHandle }
import ./landscape { Hills }
import ./layout { height, width }
import ./plates { SiteButton }
import ./scene { RiverScene }
import ./sky { Light, Sky, TimeControls }

pub view Panorama() {
  <section class="scroller" aria-label="The valley">
    <div class="panorama">
      <svg
        viewBox="0 0 {width} {height}"
        role="img"
        aria-label="The river from the side, falling from a lake on the left to the sea on the right"
      >
        <Sky/>
        <Hills/>
        <RiverScene river={desk.shown} days={desk.days} watch={daylight.watch}/>
        <Light/>
        <Gauge river={desk.shown} selected={desk.site}/>
      </svg>
      for site in all_sites { <SiteButton site={site}/> }
      if desk.can_build and desk.agreed is none { <DamHandle key={desk.site}/> }
      <TimeControls/>
    </div>
  </section>
}
