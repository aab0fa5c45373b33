// The lie of the land: where the stops are, and which roads join them.

pub const width = 1000
pub const height = 680

pub type Paces = Int where 0 <= it <= width

// The map is drawn at one unit to the pace, so what looks within earshot is within earshot.
pub data Point { x: Paces, y: Paces }

pub fn Point.new(x: Paces, y: Paces) -> Point { Point { x, y } }

pub table Stop | label: Str       | at: Point {
  ditch        | "Ditch"          | Point(400, 610)
  inn          | "Inn"            | Point(480, 465)
  forge        | "Forge"          | Point(300, 460)
  orchard      | "Orchard"        | Point(130, 605)
  pasture      | "Pasture"        | Point(320, 280)
  mill         | "Mill"           | Point(725, 455)
  quarry       | "Quarry"         | Point(745, 305)
  school       | "Schoolhouse"    | Point(85, 410)
  hermitage    | "Hermitage"      | Point(95, 200)
  tower        | "Watchtower"     | Point(500, 185)
  abbey        | "Abbey"          | Point(905, 205)
  chapel       | "Drowned Chapel" | Point(885, 605)
}

// These stops can be reached without anyone's help.
pub fn Stop.is_in_village(self) -> Bool { self is :ditch | :inn | :forge }

// A road that has an obstacle is shut until someone's errand clears it.
pub table Road | label: Str        | from: Stop | to: Stop   | obstacle: Str? = none {
  cart_track   | "the cart track"  | :ditch     | :inn
  cinder_lane  | "Cinder Lane"     | :ditch     | :forge
  high_street  | "the High Street" | :inn       | :forge
  high_bridge  | "the high bridge" | :pasture   | :quarry
  quarry_road  | "the quarry road" | :mill      | :quarry
  goose_lane   | "Goose Lane"      | :ditch     | :orchard   | "Geese hold the lane."
  drove        | "the drove"       | :forge     | :pasture   | "It is sheep from wall to wall."
  ferry        | "the ferry"       | :inn       | :mill      | "The ferry is tied up."
  school_path  | "the school path" | :orchard   | :school    | "The gate is locked for lessons."
  cliff_path   | "the cliff path"  | :pasture   | :hermitage | "The ladder is pulled up."
  tower_track  | "the tower track" | :pasture   | :tower     | "The barrier is down."
  abbey_steps  | "the abbey stair" | :quarry    | :abbey     | "The great gate is barred."
  causeway     | "the causeway"    | :mill      | :chapel    | "The causeway is under water."
}

// Returns none if the road doesn't touch this stop.
pub fn Road.other_end(self, stop: Stop) -> Stop? {
  if stop == @from { @to } else if stop == @to { @from } else { none }
}

pub fn road_between(here: Stop, there: Stop) -> Road? {
  claim every road: Road {
    (result == road)
      == ((road.from, road.to) == (here, there) or (road.from, road.to) == (there, here))
  }

  Road.all.first_where(road => road.other_end(here) == there)
}
