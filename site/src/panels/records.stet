// The almanac, the chart of fortunes and the chronicle.
import widgets/tabs
import ../rules/almanac { first_year, year_count }
import ../rules/design { Trade }
import ../session
import ./standings { FortuneChart }

table Book  | title: Str {
  almanac   | "Almanac"
  fortunes  | "Fortunes"
  chronicle | "Chronicle"
}

pub view Records() {
  var book = Book.almanac

  <section class="card-panel">
    <tabs.Tabs
      id="records"
      aria-label="Records"
      items={Book.all}
      selected={@book}
      on.select={@book = value}
    >
      view label(tab) { {tab.title} }
    </tabs.Tabs>
    <tabs.Panel id="records">
      match @book {
        :almanac => <Forecast/>
        :fortunes => <FortuneChart/>
        :chronicle => <Chronicle/>
      }
    </tabs.Panel>
  </section>
}

fn price_y(cents: Int) -> Int { 120 - cents * 6 }

view Forecast() {
  live years = session.game.almanac
  live year = session.game.year()

  <p id="this-year">
    <b>"{first_year + min(session.game.turn, year_count - 1)} is a {@year.weather.name} year"</b>
    ", with {@year.weather.freshet.with_noun("month", "months")} of freshet and {@year.weather.drought} of drought. "
    "Grain pays {@year.grain}¢ a bushel, and cloth {@year.cloth}¢ a yard."
  </p>
  <svg viewBox="-36 0 480 168" role="img" aria-label="Prices and rainfall in each year">
    <rect
      class="today"
      x={session.game.turn * 20}
      width={if session.game.is_over() { 0 } else { 20 }}
      height="148"
    />
    for cents in [5, 10, 15] {
      <path class="grid" d="M 0 {price_y(cents)} h 400"/>
      <text x="-5" y={price_y(cents) + 4} text-anchor="end">"{cents}¢"</text>
    }
    for trade in Trade.all {
      points =
        List.filled_by(year_count, turn => "{turn * 20 + 10},{price_y(@years[turn].price(trade))}")
      <polyline class={trade.name} points={points.join(" ")}/>
      <text class={trade.name} x="404" y={price_y(@years[year_count - 1].price(trade)) + 4}>
        {trade.name}
      </text>
    }
    <text x="-5" y="144" text-anchor="end">"Rain"</text>
    for turn, each_year in @years key turn {
      rain = each_year.weather.freshet * 8
      <rect class="rain" x={turn * 20 + 4} y={148 - rain} width="12" height={rain}/>
      if turn % 5 == 0 {
        <text x={turn * 20 + 10} y="163" text-anchor="middle">"{first_year + turn}"</text>
      }
    }
  </svg>
}

view Chronicle() {
  if session.current.entries.is_empty() {
    <p class="muted">"Nothing has been built yet."</p>
  } else {
    <ul class="chronicle" tabindex="0" aria-label="Every move, latest first">
      for index, entry in reverse session.current.entries key index {
        <li class="named miller-{entry.miller.name}"><b>"{entry.date} "</b>{entry.text}</li>
      }
    </ul>
  }
}
