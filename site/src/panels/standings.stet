// How the five millers stand, and how they got there.
import fields { Fields }
import extra/data_table
import ../rules/almanac { first_year, year_count }
import ../rules/earnings { income }
import ../rules/millers { Miller }
import ../rules/river { setting }
import ../rules/valley { all_sites }
import ../rules/words { dollars }
import ../session

pub data Standing {
  miller: Text,
  title: Text,
  is_friend: Bool,
  fall: Int,
  income: Int,
  fortune: Int,
}

pub Standing is Fields

fn standing_of(miller: Miller) -> Standing {
  game = session.game
  sites = all_sites.filter(site => game.river[site]?.owner == miller)
  Standing {
    miller: miller.name,
    title: miller.title,
    is_friend: game.is_friend(miller),
    fall: sites.sum(site => setting(game.river, site).fall),
    income: income(session.outputs, miller, game.year()),
    fortune: game.fortune(miller),
  }
}

pub view Standings() {
  live columns = [
    data_table.column("title", "Miller"),
    data_table.column("fall", "Fall", numeric: true),
    data_table.column("income", "Income", numeric: true),
    data_table.column("fortune", "Fortune", numeric: true),
  ]
  live table = data_table.table(
    Miller.all.map(miller => standing_of(miller)),
    row => row.miller,
    @columns,
    default_sort: "-fortune",
  )

  <section class="card-panel">
    <h2>"The millers"</h2>
    <data_table.Table table={@table} label="The millers" cards={false}>
      view cell(row, field) {
        match field {
          "title" => <div class="who">
            <b class="named miller-{Miller.from_name(row.miller)?.name else "none"}">{row.title}</b>
            if row.is_friend { <span class="badge success">"Friend"</span> }
          </div>
          "fall" => "{row.fall} ft"
          "income" => "{dollars(row.income)}"
          else => "{dollars(row.fortune)}"
        }
      }
    </data_table.Table>
  </section>
}

pub view FortuneChart() {
  live history = session.current.fortunes

  // The top of the scale is a round number, with a round half.
  live ceiling = max(1, (@history.flat_map(year => copy year).max() else 0).ceil_div(2000)) * 2000

  <svg
    class="fortunes"
    viewBox="-56 -10 476 184"
    role="img"
    aria-label="Each miller's fortune, year by year"
  >
    for step in 0..=2 {
      <path class="grid" d="M 0 {150 - step * 75} h 400"/>
      <text x="-6" y={154 - step * 75} text-anchor="end">{dollars(@ceiling * step / 2)}</text>
    }
    for turn in 0..=year_count by 5 {
      <text x={turn * 20} y="168" text-anchor="middle">"{first_year + turn}"</text>
    }
    for miller in reverse Miller.all {
      points = List.filled_by(
        @history.size,
        turn => "{turn * 20},{150 - @history[turn][Int(miller)] * 150 / @ceiling}",
      )
      <path class="line miller-{miller.name}" d="M {points.join(" ")} h 0"/>
    }
  </svg>
}
