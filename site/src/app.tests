import test_tabs { css, open_tab }

with test_tabs

test "the first visit opens on the example, whose gains don't add up" {
  tab = open_tab("/")
  expect tab.texts(css("h1")) == ["The gains don't add up."]
  expect tab.texts(css(".season-bar p")) == ["Kestrel K7 · 52 runs · scatter 0.11 pts"]
}
