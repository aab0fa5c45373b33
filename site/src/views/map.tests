import test_tabs { BrowserTab, css, wait }
import ../audio/speaker { Speaker }
import ../helpers { SilentSpeaker, open_known_game, open_saved_game }

with test_tabs, Speaker = SilentSpeaker {}

// All of them is inside the map's frame.
fn is_in_view(tab: BrowserTab, villager: Villager) -> Bool {
  frame = tab.bounding_box(css(".valley"))
  figure = tab.bounding_box(css("#villager-{villager.name}"))
  frame.x <= figure.x
    and figure.x + figure.width <= frame.x + frame.width
    and frame.y <= figure.y
    and figure.y + figure.height <= frame.y + frame.height
}

fn tab_to(tab: BrowserTab, villager: Villager, key: Str = "tab") {
  for _ in 0..20 {
    if tab.is_focused(css("#villager-{villager.name}")) { return }
    tab.press(key)
  }

  panic("the focus never reached {villager.label}")
}

test "a zoomed map brings the villager who has the focus into view" {
  set_time_limit(120s)
  tab = open_known_game()
  for _ in 0..2 { tab.click("Zoom in") }

  tab.focus("New day")
  for villager in [Villager.ives, :agnes] {
    expect not is_in_view(tab, villager)
    tab_to(tab, villager)
    expect is_in_view(tab, villager)
  }
}

// By now Wren, Marta, Bram, Osk, Tam, Miss Quill and Old Ives are away from their posts.
const uproar =
  `{"seed":1,"moves":[{"walk":"forge"},{"strike":["barrel",1]},{"strike":["anvil",5]}]}`

test "wherever they stand, each villager is in the frame and the window while they have the focus" {
  set_time_limit(120s)
  (across, down, zooms) = each((1280, 800, 1), (1280, 800, 3), (340, 700, 2), (844, 300, 2))
  tab = open_saved_game(each(`{"seed":1}`, uproar))
  tab.resize(across, down)
  for _ in 0..zooms { tab.click("Zoom in") }

  tab.focus("New day")
  for key in ["tab", "shift+tab"] {
    for i in 0..Villager.all.size {
      villager = Villager.all[if key == "tab" { i } else { Villager.all.size - 1 - i }]
      tab_to(tab, villager, key: key)
      expect is_in_view(tab, villager)
      body = tab.bounding_box(css("#villager-{villager.name} use"))
      expect 0.0 <= body.y and body.y + body.height <= F64(down)

      // The map still fills its frame, to within a pixel.
      (frame, map) = (tab.bounding_box(css(".valley")), tab.bounding_box(css(".map")))
      expect map.x < frame.x + 1.0 and frame.x + frame.width < map.x + map.width + 1.0
      expect map.y < frame.y + 1.0 and frame.y + frame.height < map.y + map.height + 1.0
    }
  }
}

test "whoever has the focus stays in view as they run an errand" {
  set_time_limit(120s)
  tab = open_known_game()
  for _ in 0..2 { tab.click("Zoom in") }

  tab.click("Three strokes on the milk churn")
  tab.focus("Osk the ferryman")
  expect tab.count(css("#villager-osk .thought")) == 0
  wait(20s)
  expect tab.count(css("#villager-osk .means-flood")) == 1 and is_in_view(tab, :osk)
}

test "the map stays still for a villager who's in view, or who's being clicked" {
  set_time_limit(120s)
  tab = open_known_game()
  tab.click("Zoom in")
  before = tab.bounding_box(css(".map"))
  tab.focus("Tam the shepherd")
  wait(2s)
  expect tab.bounding_box(css(".map")) == before

  // The frame's edge runs through Bram.
  expect not is_in_view(tab, :bram)
  tab.point_at(css(".map"), 258.0, 448.0)
  tab.pointer_down()
  wait(200ms)
  expect tab.bounding_box(css(".map")) == before
  tab.pointer_up()
  expect tab.is_visible("Bram the smith") and tab.count(css("dialog.villager")) == 1
}
