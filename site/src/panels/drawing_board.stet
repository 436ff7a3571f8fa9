// The choices that make up a mill: its dam, its wheel and its works.
import ../desk
import ../picture/wheels { WheelDrawing }
import ../rules/almanac { final_year, is_invented, turbine_year }
import ../rules/design { Design, Wheel, Works, pond_capacity }
import ../rules/earnings { outputs }
import ../rules/estimate { Estimate }
import ../rules/river { setting }
import ../rules/valley { Site, all_sites, dam_limit, natural_fall, places }
import ../rules/words { dollars, signed_dollars }
import ../session

pub view DamChoice() {
  live seat = setting(desk.shown, desk.site)
  live overreach = desk.design.dam - natural_fall(desk.site)
  live crest = places[desk.site].bed + desk.design.dam
  live farthest = places.find_where(place => place.bed < @crest) else desk.site

  <fieldset class="dam">
    <legend>"Dam"</legend>
    <div class="height">
      <input
        type="range"
        aria-label="Height of the dam"
        key={desk.site}
        min="1"
        max={dam_limit(desk.site)}
        value={desk.design.dam}
        on.input={desk.revise(Design { ..desk.design, dam: value })}
      />
      <b>"{desk.design.dam} ft"</b>
    </div>
    <p id="dam-note">
      if @overreach > 0 {
        "It backs {@overreach} ft of water onto {places[desk.site - 1].name}"
        if @farthest < desk.site - 1 { ", and reaches {places[@farthest].name}. " } else { ". " }
      } else if desk.site == 0 {
        "It can't stand higher than the lake. "
      } else {
        "Above {natural_fall(desk.site)} ft, it backs water onto {places[desk.site - 1].name}. "
      }
      if @seat.backwater > 0 {
        <span class="loss">
          "The pond below stands {@seat.backwater} ft deep here, leaving {@seat.fall} ft of fall."
        </span>
      }
    </p>
    <Marks/>
    <label>
      <input
        type="checkbox"
        role="switch"
        checked={desk.design.ponds_at_night}
        on.change={desk.revise(Design { ..desk.design, ponds_at_night: checked })}
      />
      "Pond the night's water"
    </label>
    <p id="pond-note">
      "It saves up to {pond_capacity(@seat.fall)} units for working hours. Mills below may go short."
    </p>
  </fieldset>
}

// The mills that the drawn dam backs water onto, any of which the plan can clear.
view Marks() {
  live reached = all_sites.filter(site => desk.plan.reaches(session.game.river, site))

  if not @reached.is_empty() {
    <div class="marks" role="group" aria-labelledby="marks-title">
      <p><b id="marks-title">"Mills to clear"</b><span>"Your fortune in {final_year}"</span></p>
      for site in @reached { <Mark site={site}/> }
    </div>
  }
}

view Mark(site: Site) {
  live is_marked = desk.plan.marks.has(site)
  live change =
    Estimate(session.game, desk.plan.with_mark(site, not @is_marked)).gain - desk.bill.gain

  <label class="mark miller-{session.game.river[site]?.owner.name else "none"}">
    <input
      type="checkbox"
      aria-label="Clear {places[site].name}"
      aria-describedby="mark-{site}"
      checked={@is_marked}
      on.change={desk.mark(site, checked)}
    />
    <span class="named">{places[site].name}</span>
    <small id="mark-{site}">
      <b class.gain={@change > 0} class.loss={@change < 0}>{signed_dollars(@change)}</b>
      if @is_marked { " if left" } else { " if cleared" }
    </small>
  </label>
}

table advice(wheel: Wheel) -> Str {
  :undershot => "Cheap, for any fall"
  :breast    => "For a broad flow"
  :overshot  => "For a high fall"
  :turbine   => "Backwater can't slow it"
}

pub view WheelChoice() {
  live seat = setting(desk.shown, desk.site)

  <fieldset class="wheels">
    <legend>"Wheel"</legend>
    for wheel in Wheel.all {
      is_ready = is_invented(wheel, session.game.date())
      <Choice
        title={wheel.title}
        cost={wheel.cost}
        design={Design { ..desk.design, wheel }}
        is_ready={is_ready}
      >
        <svg viewBox="-25 -23 48 46" aria-hidden="true">
          <WheelDrawing wheel={wheel} is_turning={wheel == desk.design.wheel}/>
        </svg>
        <small>{advice(wheel)}</small>
        if @seat.fall < wheel.least_fall {
          <small class="loss">"Needs {wheel.least_fall} ft of fall"</small>
        } else {
          <small>"{wheel.efficiency_in(@seat)}%, up to {wheel.intake} units"</small>
        }
      </Choice>
    }
  </fieldset>
}

pub view WorksChoice() {
  <fieldset class="works">
    <legend>"Works"</legend>
    for works in Works.all {
      <Choice title={works.title} cost={works.cost} design={Design { ..desk.design, works }}>
        <small>
          match works.trade {
            :grain => "Grain, up to {works.most_power} hp"
            :cloth => "Cloth, {works.least_power} to {works.most_power} hp"
          }
        </small>
        <small>"Upkeep {dollars(works.upkeep)}"</small>
      </Choice>
    }
  </fieldset>
}

// A card that draws `design`, and says what that would earn this year.
view Choice(title: Str, cost: Int, design: Design, is_ready: Bool = true, children: view()) {
  live earned = outputs(desk.river_with(design))[desk.site]?.earnings(session.game.year()) else 0

  <button
    class="plain choice"
    data-choice={title}
    aria-pressed={design == desk.design}
    disabled={not is_ready}
    on.click={desk.revise(design)}
  >
    <b>{title}</b>
    children()
    <span class="money">
      <span>{dollars(cost)}</span>
      <span class="earns" class.gain={is_ready and @earned > 0}>
        if is_ready { "earns {dollars(@earned)}" } else { "from {turbine_year}" }
      </span>
    </span>
  </button>
}
