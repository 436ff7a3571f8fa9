// The side view of the valley, with all that's laid over it.
import ../daylight
import ../rules/river
import ../session
import ./landscape { Hills }
import ./layout { height, width }
import ./scene { RiverScene }
import ./sky { Light, Sky, TimeControls }

pub view Panorama() {
  <section class="scroller" aria-label="The valley">
    <div class="panorama">
      <svg
        viewBox="0 0 {width} {height}"
        role="img"
        aria-label="The river from the side, falling from a lake on the left to the sea on the right"
      >
        <Sky/>
        <Hills/>
        <RiverScene
          river={session.game.river}
          days={river.flow(session.game.river, daylight.season)}
          watch={daylight.watch}
        />
        <Light/>
      </svg>
      <TimeControls/>
    </div>
  </section>
}
