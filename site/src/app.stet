import ./panels/masthead { Masthead }
import ./picture/gazette { Gazette }
import ./picture/panorama { Panorama }

view Page() {
  <div class="page light">
    <Masthead/>
    <main>
      <Panorama/>
      <Gazette/>
    </main>
  </div>
}
