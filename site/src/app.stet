import widgets/toasts
import ./panels/finale { Finale }
import ./panels/help { Help }
import ./panels/masthead { Masthead }
import ./panels/new_river { NewRiver }
import ./panels/post { LetterPanel }
import ./panels/records { Records }
import ./panels/site_panel { SitePanel }
import ./panels/standings { Standings }
import ./panels/water_chart { WaterChart }
import ./picture/gazette { Gazette }
import ./picture/panorama { Panorama }
import ./saving
import ./session

// No handler goes round the check that its tab is showing the newest game, unless it starts afresh.
claim never uses Storage.set except [saving.save_game, saving.change_plans, saving.start_over]

type Popup = help | new_game

view Page() {
  var popup: Popup? = none

  <div class="page light">
    <Masthead on.help={@popup = :help} on.new_game={@popup = :new_game}/>
    if saving.is_unreadable {
      <p class="alert warning" role="alert">
        "Your saved game couldn't be read. Playing on will replace it."
      </p>
    }
    <main>
      <Panorama/>
      <Gazette/>
      if session.game.is_over() { <Finale on.again={@popup = :new_game}/> }
      if session.proposal is some(proposal) {
        <LetterPanel proposal={proposal}/>
      } else {
        <SitePanel/>
      }
      <div class="reports">
        <WaterChart/>
        <Standings/>
        <Records/>
      </div>
    </main>
    if @popup == :help { <Help on.close={@popup = none}/> }
    if @popup == :new_game { <NewRiver on.close={@popup = none}/> }
    <toasts.ToastList/>
  </div>
}
