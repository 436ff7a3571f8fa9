// The side view of the valley, with all that's laid over it.
import browser
import ../daylight
import ../desk
import ../rules/valley { all_sites }
import ../session
import ./buildings { Ghost }
import ./gauge { Gauge }
import ./handle { DamHandle }
import ./landscape { Hills }
import ./layout { dam_x, height, width }
import ./plates { SiteButton }
import ./scene { RiverScene }
import ./sky { Light, Sky, TimeControls }

// On a narrower screen than this, the picture scrolls sideways.
const least_width = 1120

pub view Panorama() {
  task keep_site_in_view {
    restart on desk.site

    await next_draw()
    screen = window.inner_width.to_int_clamped(0, least_width)
    Window.scroll("valley", dam_x(desk.site) * least_width / width - screen / 2, 0)
  }

  <section id="valley" class="scroller" aria-label="The valley">
    <div class="panorama" style.min-width="{least_width}px">
      <svg
        viewBox="0 0 {width} {height}"
        role="img"
        aria-label="The river from the side, falling from a lake on the left to the sea on the right"
      >
        <Sky/>
        <Hills/>
        <RiverScene river={desk.shown} days={desk.days} watch={daylight.watch}/>
        <Light/>
        for site in desk.doomed {
          mill = session.game.river[site] else continue
          <Ghost site={site} mill={mill}/>
        }
        <Gauge river={desk.shown} selected={desk.site}/>
      </svg>
      for site in all_sites { <SiteButton site={site}/> }
      if desk.is_drawing and session.proposal is none { <DamHandle key={desk.site}/> }
    </div>
    <div class="pinned"><TimeControls/></div>
  </section>
}
