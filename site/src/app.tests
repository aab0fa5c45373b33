import test_tabs { css, open_tab }

with test_tabs

test "the clapper hops along an open road, and not along a shut one" {
  tab = open_tab("/")
  expect tab.texts(css(".stop.near")) == ["Inn", "Forge"] and tab.count(css(".road.shut")) == 8
  tab.click(css("#stop-orchard"))
  expect tab.texts(css(".stop.near")) == ["Inn", "Forge"]
  tab.click(css("#stop-inn"))
  expect tab.texts(css(".stop.near")) == ["Ditch", "Forge"]
}
