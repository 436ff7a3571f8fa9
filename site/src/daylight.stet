// The season and the time of day that the picture shows. They have no effect on the game.
import browser
import ./rules/pond { Watch, is_working, watch_count }
import ./rules/river { Season }

pub var season = Season.ordinary
pub var watch: Watch = 7
pub var is_running = not window.match_media("(prefers-reduced-motion: reduce)").matches

pub live is_night = not is_working(@watch)

// The night goes by quickly, since no wheel turns in it.
task keep_time {
  run while @is_running

  loop {
    await sleep(if @is_night { 900ms } else { 3s })
    @watch = (@watch + 1) % watch_count
  }
}

pub fn show_season(chosen: Season) { @season = chosen }

pub fn stop_at(chosen: Watch) {
  @is_running = false
  @watch = chosen
}

pub fn start_or_stop() { @is_running = not @is_running }

// The hour at which a watch begins.
pub fn hour_of(start: Int) -> Text {
  match (18 + 2 * start) % 24 {
    0 => "midnight"
    12 => "noon"
    hour if hour < 12 => "{hour} am"
    hour => "{hour - 12} pm"
  }
}
