import test_tabs { BrowserTab, css, wait }
import ../audio/speaker { Speaker }
import ../helpers { SilentSpeaker, open_known_game }

with test_tabs, Speaker = SilentSpeaker {}

// All of them is inside the map's frame.
fn is_in_view(tab: BrowserTab, villager: Villager) -> Bool {
  frame = tab.bounding_box(css(".valley"))
  figure = tab.bounding_box(css("#villager-{villager.name}"))
  frame.x <= figure.x
    and figure.x + figure.width <= frame.x + frame.width
    and frame.y <= figure.y
    and figure.y + figure.height <= frame.y + frame.height
}

fn tab_to(tab: BrowserTab, villager: Villager, key: Str = "tab") {
  for _ in 0..20 {
    if not tab.is_focused(css("#villager-{villager.name}")) { tab.press(key) }
  }

  expect tab.is_focused(css("#villager-{villager.name}"))
  wait(2s)
}

test "a zoomed map brings the villager who has the focus into view" {
  set_time_limit(120s)
  tab = open_known_game()
  for _ in 0..2 { tab.click("Zoom in") }

  tab.focus("New day")
  for villager in [Villager.ives, :agnes] {
    expect not is_in_view(tab, villager)
    tab_to(tab, villager)
    expect is_in_view(tab, villager)
  }
}
