import test_tabs { css, open_tab }

with test_tabs

test "every screen fits a phone" {
  set_time_limit(2m)
  tab = open_tab("/")
  tab.resize(360, 740)
  tab.click("Compare Week 14")
  for screen in ["Shots", "New edit", "Work", "Cuts", "Artists"] {
    tab.click(screen)
    expect not tab.overflows_horizontally(css("html"))
  }

  tab.visit("/?shot=STM_020")
  expect not tab.overflows_horizontally(css("dialog"))
}

test "an unknown address leads back to the shots" {
  tab = open_tab("/nowhere?shot=NONE")
  tab.click("Back to the shots")
  expect tab.texts(css("h1")) == ["The Lantern Keeper"]
}

test "random use never breaks the page, or saves what it can't read back" {
  set_time_limit(3m)
  tab = open_tab(each("/", "/?shot=STM_040", "/cuts", "/edit"))
  tab.run_random_steps(50)
  tab.visit("/")
  expect not tab.has_text(css("main"), "The saved register can't be read")
}
