// A day's water at the selected site, watch by watch.
import ../daylight { hour_of }
import ../desk
import ../rules/pond { Day, night_watches, watch_count }
import ../rules/river { setting }
import ../rules/valley { places }

const column = 36
const baseline = 140
const tallest_bar = 104

pub view WaterChart() {
  live day = desk.days[desk.site]
  live scale = F64(tallest_bar) / F64(@day.map(it => max(it.arriving, it.leaving())).max() else 1)
  live used = @day.sum(it => it.used)

  <section class="card-panel">
    <h2>"A day's water at {places[desk.site].name}"</h2>
    <p class="muted">
      "{daylight.season.title}{if desk.proposed is none { "" } else { ", as proposed" }}. Units in each two hours."
    </p>
    <svg
      viewBox="-46 0 {watch_count * column + 62} 196"
      role="img"
      aria-label="The water that arrives and leaves in each watch"
    >
      <rect class="night" width={night_watches * column} height={baseline}/>
      <rect class="now" x={daylight.watch * column} width={column} height={baseline}/>
      <text x={3 * column} y="14">"Night"</text>
      <text x={9 * column} y="14">"Working hours"</text>
      for watch, passage in @day key watch {
        top = F64(baseline) - F64(passage.leaving()) * @scale
        <g transform="translate({watch * column} 0)" data-watch={watch}>
          <Bar class="spilled" pixels={F64(passage.leaving()) * @scale}/>
          <Bar class="used" pixels={F64(passage.used) * @scale}/>
          <text class="leaving" x={column / 2} y={top - 4.0}>"{passage.leaving()}"</text>
          <text class="stored" x={column / 2} y="175">"{passage.stored}"</text>
          <text class="power" x={column / 2} y="191">"{power_from(passage.used)}"</text>
        </g>
      }
      <path class="arriving" d={steps(@day, @scale)}/>
      for watch in 0..=watch_count by 3 {
        <text class="hour" x={watch * column} y="155">{hour_of(watch)}</text>
      }
      <text class="hour" x="-24" y="175">"In pond"</text>
      <text class="hour" x="-12" y="191">"hp"</text>
    </svg>
    <p class="legend" id="water-totals">
      <span class="arriving">"{@day.sum(it => it.arriving)} arrive"</span>
      <span class="used">"{@used} turn the wheel"</span>
      <span class="spilled">"{@day.sum(it => it.spilled)} go by unused"</span>
    </p>
  </section>
}

view Bar(pixels: F64, ...rect) {
  <rect x="4" y={F64(baseline) - pixels} width={column - 8} height={pixels} .../>
}

fn power_from(units: pond.Units) -> Int {
  desk.shown[desk.site]?.design.power(setting(desk.shown, desk.site), units) else 0
}

fn steps(day: Day, scale: F64) -> Text {
  levels = day.map(passage => (F64(baseline) - F64(passage.arriving) * scale).to_fixed(1))
  "M 0 {levels[0]} " + levels.map(level => "V {level} h {column}").join(" ")
}
