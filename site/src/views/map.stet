// The map of the valley.
import icons { Icon }
import extra/zoomable { Zoom, Zoomable }
import ../art/props { Prop }
import ../game
import ../rules/valley { Point, Road, Stop, height, width }
import ../rules/villagers { Meaning, Signal, Villager }
import ./earshot { Earshot }
import ./shown
import ./sky { Nightfall, Sky }
import ./symbols { meaning_icon }
import ./villager_card

pub view ValleyMap() {
  var zoom = Zoom()

  <Zoomable label="Map" zoom={edit @zoom}><Scene zoom={edit @zoom}/></Zoomable>
}

view Scene(edit zoom: Zoom) {
  <svg
    class="map"
    class.ended={game.today.is_over}
    viewBox="0 0 {width} {height}"
    role="group"
    aria-label="The valley"
  >
    <Sky time={shown.time}/>
    <image href="landscape.svg" width={width} height={height}/>
    for road in Road.all { <RoadLine road={road}/> }
    for stop in Stop.all {
      <ellipse class="clearing" cx={stop.at.x} cy={stop.at.y} rx="17" ry="8"/>
      <use href="#place-{stop.name}" x={stop.at.x} y={stop.at.y}/>
    }
    for signal in Signal.all if shown.errands.is_running(signal) {
      <g class="prop" transform="translate({signal.to.x} {signal.to.y})"><Prop signal={signal}/></g>
    }
    <Nightfall time={shown.time}/>
    <Earshot/>
    for stop in Stop.all { <Signpost stop={stop}/> }
    for villager in Villager.all { <Figure villager={villager} zoom={edit @zoom}/> }
    <Clapper at={shown.stop.at}/>
  </svg>
}

fn middle(road: Road) -> Point {
  Point((road.from.at.x + road.to.at.x) / 2, (road.from.at.y + road.to.at.y) / 2)
}

// A gentle S, which passes through the road's middle.
fn curve(road: Road) -> Text {
  (from, to, half) = (road.from.at, road.to.at, middle(road))
  bend_x = (from.x + half.x) / 2 - (to.y - from.y) / 16
  bend_y = (from.y + half.y) / 2 + (to.x - from.x) / 24
  "M {from.x} {from.y} Q {bend_x} {bend_y} {half.x} {half.y} T {to.x} {to.y}"
}

view RoadLine(road: Road) {
  <g id="road-{road.name}" class="road" class.shut={not shown.errands.is_open(road)}>
    <path class="verge" d={curve(road)}/>
    <path class="surface" d={curve(road)}/>
    <g transform="translate({middle(road).x} {middle(road).y})">
      if road.obstacle is not none {
        <use
          class="obstacle"
          class.cleared={shown.errands.clears(road)}
          href="#obstacle-{road.name}"
        />
      }
      if not shown.errands.blocking(road).is_empty() {
        <g class="no-entry"><circle r="8"/><path d="M -4 0 H 4"/></g>
      }
    </g>
  </g>
}

// This is a shortcut for the pointer. The keyboard uses the list of roads.
view Signpost(stop: Stop) {
  <g
    id="stop-{stop.name}"
    class="stop"
    role="presentation"
    class.near={game.today.allows(:walk(stop))}
    transform="translate({stop.at.x} {stop.at.y})"
    on.click={game.play(:walk(stop))}
  >
    half_width = stop.label.size * 4 + 12
    <circle cy="-20" r="44" fill="transparent"/>
    <g class="sign">
      <rect x={-half_width} y="9" width={2 * half_width} height="22" rx="11"/>
      <text y="25">{stop.label}</text>
    </g>
  </g>
}

// In paces, a figure's middle is this far above their feet, and their name and thought reach this
// far from it. That allows for a phone, where they're drawn larger.
const figure_rise = 20
const figure_half_width = 45
const figure_half_height = 62

// Puts a figure in the middle of the frame, or as near as the map's edges allow, unless all of them
// shows already. A Zoom's x and y are shares of the map's width and height.
fn showing(feet: Point, zoom: Zoom) -> Zoom {
  (x, y) = (F64(feet.x) / width, F64(feet.y - figure_rise) / height)
  half_frame = 0.5 / zoom.scale
  fits_across = (x - zoom.x).abs() + F64(figure_half_width) / width <= half_frame
  fits_down = (y - zoom.y).abs() + F64(figure_half_height) / height <= half_frame
  if fits_across and fits_down { return zoom }

  (least, most) = (half_frame, 1.0 - half_frame)
  Zoom(scale: zoom.scale, x: x.clamp(least, most), y: y.clamp(least, most))
}

view Figure(villager: Villager, edit zoom: Zoom) {
  live at = shown.errands.position(villager)
  var has_focus = false
  var is_pressed = false

  // A press gives the focus too, but to pan then would move them out from under the pointer.
  task keep_in_view {
    run while @has_focus and not @is_pressed
    restart on @at

    panned = showing(@at, @zoom)
    if panned == @zoom { return }
    @zoom = panned

    // The browser has scrolled the window toward where they were before the map moved.
    await next_draw()
    Window.scroll_into_view("villager-{villager.name}")
  }

  <g
    id="villager-{villager.name}"
    class="figure"
    style.translate="{@at.x}px {@at.y}px"
    role="button"
    tabindex="0"
    aria-label="{villager.label} the {villager.trade}"
    on.mousedown={@is_pressed = true}
    on.focus={@has_focus = true}
    on.blur={
      @has_focus = false
      @is_pressed = false
    }
    on.click={villager_card.open(villager)}
    on.keydown.enter.prevent={villager_card.open(villager)}
    on.keydown.space.prevent={villager_card.open(villager)}
  >
    <circle class="halo" cy="-14" r="26"/>
    <use href="#person-{villager.name}"/>
    <text y="14">{villager.label}</text>
    if shown.errands.of(villager) is some(errand) {
      <Thought key={errand} meaning={errand.signal.meaning}/>
    }
  </g>
}

view Thought(meaning: Meaning) {
  <g class="thought means-{meaning.name}">
    <path d="M 7 -32 l 2 -9 a 13 13 0 1 1 6 5 z"/>
    <Icon name={meaning_icon(meaning)} x="12" y="-56" width="16" height="16"/>
  </g>
}

view Clapper(at: Point) {
  <g class="clapper" style.translate="{at.x}px {at.y}px">
    <ellipse cy="3" rx="19" ry="6"/>
    <use key={at} href="#clapper" y="3"/>
  </g>
}
