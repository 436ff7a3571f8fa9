import test_tabs { BrowserTab, css }
import ../helpers { open_game, planned_sites, text_of }

with test_tabs

test "dragging the crest draws a higher dam, up to the limit, until it's let go" {
  tab = open_game([(5, :you)])
  tab.resize(1440, 1400)
  picture = css(".panorama")
  tab.point_at(picture, 778.0, 295.0)
  tab.pointer_down()
  tab.point_at(picture, 778.0, 275.0)
  expect tab.value("Height of the dam") == "10"
  tab.point_at(picture, 700.0, 5.0)
  tab.pointer_up()
  tab.point_at(picture, 778.0, 213.0)
  expect text_of(tab, "#cash, .handle") == "$10,000 | 24 ft, proposed"
}

// Draws a dam of 8 feet, and then drags it to 12 with a finger that stays down.
fn drag_under_way() -> BrowserTab {
  tab = open_game([(5, :you)])
  tab.resize(1440, 1400)
  tab.type("Height of the dam", "8")
  tab.finger_down(css(".panorama"), 778.0, 285.0)
  tab.finger_move(css(".panorama"), 778.0, 265.0)
  expect tab.value("Height of the dam") == "12"
  tab
}

test "a finger that's lifted leaves the dam where it was dragged" {
  tab = drag_under_way()
  tab.finger_up()
  expect text_of(tab, "#cash, .handle") == "$10,000 | 12 ft, proposed"
}

test "an interrupted drag puts the plan back as it was, and lets go of the dam" {
  tab = drag_under_way()
  tab.cancel_touch()
  expect text_of(tab, "#cash, .handle") == "$10,000 | 8 ft, proposed"
  tab.point_at(css(".handle"), 13.0, 3.0)
  expect tab.value("Height of the dam") == "8"
}

test "a second finger neither moves the dam nor changes what an interruption puts back" {
  tab = drag_under_way()
  tab.finger_down(css(".panorama"), 778.0, 265.0, finger: 2)
  tab.finger_move(css(".panorama"), 778.0, 245.0, finger: 2)
  if each(false, true) { tab.finger_up(2) }
  expect tab.value("Height of the dam") == "12"
  tab.cancel_touch()
  expect tab.value("Height of the dam") == "8"
}

test "an interrupted drag leaves no plan where there was none" {
  tab = open_game([(0, :you)])
  tab.resize(1440, 1400)
  tab.click("Heron Bend")
  tab.finger_down(css(".panorama"), 778.0, 295.0)
  tab.finger_move(css(".panorama"), 778.0, 265.0)
  expect planned_sites(tab) == "Heron Bend"
  tab.cancel_touch()
  expect planned_sites(tab) == "" and tab.value("Height of the dam") == "6"
}
