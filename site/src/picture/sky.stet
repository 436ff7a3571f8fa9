// The sky, and the controls for the season and the time of day.
import icons { Icon }
import ../daylight { hour_of }
import ../rules/pond { night_watches, watch_count }
import ../rules/river { Season }
import ./layout { height, width }

const colors: [Literal; watch_count] = [
  "#d99a86", "#55628f", "#3c4a78", "#36436f", "#3c4a78", "#8b83ab",
  "#f5dcc0", "#d7e9ec", "#c8e4f0", "#c3e2f1", "#cfe6ee", "#f2e1bb",
]

// The sun and the moon each take six watches to cross the sky.
const arc: [(Int, Int); night_watches] = [
  (430, 50), (520, 38), (610, 30), (700, 30), (790, 50), (860, 120),
]

pub view Sky() {
  live place = arc[daylight.watch % night_watches]

  <rect class="sky" width={width} height={height} fill={colors[daylight.watch]}/>
  <g class="orb" key={daylight.is_night} transform="translate({@place.0} {@place.1})">
    if daylight.is_night {
      <path fill="#fffbe6" d="M 4 -14 a 14 14 0 1 0 9 20 a 13 13 0 0 1 -9 -20 Z"/>
    } else {
      <circle r="25" fill="#fff4c2" opacity="0.6"/>
      <circle r="16" fill="#fbd56b"/>
    }
  </g>
  for (x, y) in [(600, 84), (790, 110), (1010, 40), (1270, 190)] key x {
    <path
      class="cloud"
      d="M {x} {y} a 9 9 0 0 1 6 -16 a 16 16 0 0 1 30 -6 a 12 12 0 0 1 20 8 a 7 7 0 0 1 2 14 Z"
    />
  }
}

// A wash over the whole picture, which darkens it at night and parches it in a drought.
pub view Light() {
  <rect
    class="wash {daylight.season.name}"
    class.night={daylight.is_night}
    width={width}
    height={height}
  />
}

pub view TimeControls() {
  live hours = "{hour_of(daylight.watch)} to {hour_of(daylight.watch + 1)}"

  <div class="time">
    <div class="clock">
      <button
        aria-label={if daylight.is_running { "Stop the clock" } else { "Start the clock" }}
        on.click={daylight.start_or_stop()}
      >
        <Icon name={if daylight.is_running { icons.pause } else { icons.play }}/>
      </button>
      <input
        type="range"
        aria-label="Time of day"
        aria-valuetext={@hours}
        min="0"
        max={watch_count - 1}
        value={daylight.watch}
        on.input={daylight.stop_at(value)}
      />
      <p>
        <b class="hours">{@hours}</b>
        if daylight.is_night { "Wheels rest, ponds fill" } else { "Working hours" }
      </p>
    </div>
    <div class="seasons" role="group" aria-label="Season to show">
      for season in Season.all {
        <button aria-pressed={season == daylight.season} on.click={daylight.show_season(season)}>
          {season.title}
        </button>
      }
    </div>
  </div>
}
