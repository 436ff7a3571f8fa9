import test_tabs { BrowserTab, css }
import ../helpers { draw, open_game, open_saved, switch_sluice, text_of }
import ../rules/helpers as rule_helpers { first_game, giant }

with test_tabs

// No dam reaches more than four mills. The sluice at Heron Bend has been switched, too.
fn long_bill(width: Int, marks: [Str]) -> BrowserTab {
  tab = open_saved(first_game(1834, cash: 9000))
  tab.resize(width, 800)
  switch_sluice(tab)
  tab.click("Tide End")
  tab.click("Draw a plan here")
  draw(tab, giant(24), marks: marks)
  tab
}

const all_four: [Str; 4] = ["Heron Bend", "Two Waters", "Long Meadow", "Broad Reach"]

test "at 1366 by 800, the last figure and the button are in view however long the bill is" {
  set_time_limit(120s)
  (left, rows) = each((0, 9), (2, 7))
  tab = long_bill(1366, all_four[left..])
  tab.scroll_by(css("html"), 0.0, -2000.0)
  expect tab.bounding_box(css(".panorama")).y > 0.0 and tab.count(css(".steps > div")) == rows
  for selector in [".bottom-line dd.gain", ".bottom-line .primary"] {
    box = tab.bounding_box(css(selector))
    expect box.y + box.height <= 800.0 and box.x + box.width <= 1366.0
  }

  // Scrolling down uncovers the rest.
  tab.scroll_by(css("html"), 0.0, 400.0)
  steps = tab.bounding_box(css(".steps"))
  expect steps.y + steps.height <= tab.bounding_box(css(".bottom-line")).y
}

test "a long bill and its marks fit a phone" {
  set_time_limit(120s)
  tab = long_bill(360, all_four[1..])
  for selector in ["html", ".marks", ".bill"] {
    expect not tab.overflows_horizontally(css(selector))
  }
}

fn tab_to(tab: BrowserTab, label: Str) {
  for _ in 0..20 {
    if not tab.is_focused(label) { tab.press("tab") }
  }

  expect tab.is_focused(label)
}

test "a plan can be drawn, marked and carried out from the keyboard" {
  set_time_limit(120s)
  tab = open_game([(4, :crane), (5, :crane)], cash: 20_000)
  tab.press_in("Heron Bend", "enter")
  tab_to(tab, "Draw a plan here")
  tab.press("enter")
  tab_to(tab, "Height of the dam")
  tab.press("right")
  tab_to(tab, "Clear Middle Ford")
  tab.press("space")
  expect tab.is_focused("Clear Middle Ford")
  tab_to(tab, "Carry out the plan")
  tab.press("enter")
  expect text_of(tab, ".owner, #plate-4 .figures") == "Under water | You"
}
