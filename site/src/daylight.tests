import test_tabs { css, open_blank_tab, open_tab, wait }

with test_tabs

test "the wheels turn by day, and rest at night" {
  tab = open_tab("/")
  expect tab.texts(css(".hours")) == ["8 am to 10 am"]
    and tab.count(css(".machinery .turning")) == 7
  wait(15_500ms)
  expect tab.texts(css(".hours")) == ["6 pm to 8 pm"] and tab.count(css(".machinery .turning")) == 0
}

test "choosing an hour stops the clock there" {
  tab = open_tab("/")
  tab.type("Time of day", "2")
  wait(10s)
  expect tab.texts(css(".hours")) == ["10 pm to midnight"]
  tab.click("Start the clock")
  wait(1s)
  expect tab.texts(css(".hours")) == ["midnight to 2 am"]
}

test "with reduced motion, the clock waits to be started" {
  tab = open_blank_tab()
  tab.set_reduced_motion(true)
  tab.visit("/")
  wait(10s)
  expect tab.texts(css(".hours")) == ["8 am to 10 am"]
  tab.click("Start the clock")
  wait(3500ms)
  expect tab.texts(css(".hours")) == ["10 am to noon"]
}
