import widgets/toasts
import ./desk
import ./panels/masthead { Masthead }
import ./panels/post { LetterPanel }
import ./panels/site_panel { SitePanel }
import ./panels/water_chart { WaterChart }
import ./picture/gazette { Gazette }
import ./picture/panorama { Panorama }
import ./session

view Page() {
  <div class="page light">
    <Masthead/>
    <main>
      <Panorama/>
      <Gazette/>
      if session.current.letter is some(letter) and desk.agreed is some(agreed) {
        <LetterPanel letter={letter} agreed={agreed}/>
      } else {
        <SitePanel/>
      }
      <div class="reports">
        <WaterChart/>
      </div>
    </main>
    <toasts.ToastList/>
  </div>
}
