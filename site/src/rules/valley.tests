test "a road can be found from either end, and no two join the same stops" {
  for road in Road.all {
    expect road_between(road.from, road.to) == road and road_between(road.to, road.from) == road
  }
}

test "no road joins distant stops, or a stop to itself" {
  expect road_between(:ditch, :abbey) is none
  for stop in Stop.all { expect road_between(stop, stop) is none }
}

test "every road out of the village has an obstacle" {
  for road in Road.all {
    if road.from.is_in_village() != road.to.is_in_village() { expect road.obstacle is not none }
  }
}

test "a road's name is singular, since the page says that it \"is open\" or \"is shut\"" {
  expect Road.all.filter(road => road.label.ends_with("s")) == []
}
