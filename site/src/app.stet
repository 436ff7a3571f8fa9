import ./picture/panorama { Panorama }

view Page() {
  <main class="light">
    <Panorama/>
  </main>
}
