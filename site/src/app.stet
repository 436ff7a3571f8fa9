import widgets/toasts
import ./desk
import ./panels/masthead { Masthead }
import ./panels/post { LetterPanel }
import ./panels/records { Records }
import ./panels/site_panel { SitePanel }
import ./panels/standings { Standings }
import ./panels/water_chart { WaterChart }
import ./picture/gazette { Gazette }
import ./picture/panorama { Panorama }
import ./session

view Page() {
  <div class="page light">
    <Masthead/>
    <main>
      <Panorama/>
      <Gazette/>
      if session.current.letter is some(letter) and desk.agreed is some(agreed) {
        <LetterPanel letter={letter} agreed={agreed}/>
      } else {
        <SitePanel/>
      }
      <div class="reports">
        <WaterChart/>
        <Standings/>
        <Records/>
      </div>
    </main>
    <toasts.ToastList/>
  </div>
}
