import test_tabs { css, open_tab }

with test_tabs

test "the first visit opens on the example, whose gains don't add up" {
  tab = open_tab("/")
  expect tab.texts(css("h1")) == ["The gains don't add up."]
  expect tab.texts(css(".season-bar p")) == ["Kestrel K7 · 52 runs · scatter 0.11 pts"]
}

test "the method is explained from any screen" {
  tab = open_tab("/?view=retests")
  tab.click("How it works")
  expect tab.count(css("dialog h3")) == 5
  tab.click("Close")
  expect tab.count(css("dialog h3")) == 0
}

test "every screen fits a phone" {
  tab = open_tab("/")
  tab.resize(360, 740)
  for screen in place.Screen.all {
    tab.click(screen.label)
    expect not tab.overflows_horizontally(css("html"))
  }
}
