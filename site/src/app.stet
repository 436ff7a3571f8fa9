import widgets/toasts
import ./panels/masthead { Masthead }
import ./panels/site_panel { SitePanel }
import ./picture/gazette { Gazette }
import ./picture/panorama { Panorama }

view Page() {
  <div class="page light">
    <Masthead/>
    <main>
      <Panorama/>
      <Gazette/>
      <SitePanel/>
    </main>
    <toasts.ToastList/>
  </div>
}
