import test_tabs { css }
import ../helpers { open_game, text_of }

with test_tabs

test "dragging the crest drafts a higher dam, up to the limit, until it's let go" {
  tab = open_game([(5, :you)])
  tab.resize(1440, 1400)
  picture = css(".panorama")
  tab.point_at(picture, 778.0, 295.0)
  tab.pointer_down()
  tab.point_at(picture, 778.0, 275.0)
  expect tab.value("Height of the dam") == "10"
  tab.point_at(picture, 700.0, 5.0)
  tab.pointer_up()
  tab.point_at(picture, 778.0, 213.0)
  expect text_of(tab, "#cash, .handle") == "$10,000 | 24 ft, proposed"
}
