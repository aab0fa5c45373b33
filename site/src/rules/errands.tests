import ./sounds { Call }

// Sounds a signal right in its villager's ear, where nobody else can hear it.
fn Errands.tell(edit self, signal: Signal, until: Int) {
  sound = Sound { call: signal.call, from: @position(signal.who), reach: 0 }
  expect @hear(sound, 1, until) == [signal]
}

test "one sound means different things to those who hear it, and nothing to the rest" {
  var errands = Errands {}
  reactions = errands.hear(Sound { call: Call(:e4, 1), from: Point(400, 610), reach: 180 }, 1, 60)
  expect reactions == [:wren_dinner, :marta_funeral]
  expect Villager.all.filter(villager => errands.position(villager) != villager.post)
    == [:wren, :marta]
}

test "earshot goes by where someone is now" {
  var errands = Errands {}
  errands.tell(:agnes_wedding, 60)
  at_her_post = Sound { call: Call(:c4, 1), from: Villager.agnes.post, reach: 20 }
  expect errands.hear(at_her_post, 2, 70).is_empty()
  errands.tell(:agnes_funeral, 80)
  expect errands.is_running(:agnes_funeral) and not errands.is_running(:agnes_wedding)
}

test "an errand opens a road until it ends" {
  var errands = Errands {}
  expect not errands.is_open(:ferry) and errands.next_change(:ferry) is none
  errands.tell(:osk_wedding, 60)
  errands.finish_by(59)
  expect errands.is_open(:ferry) and errands.next_change(:ferry) == 60
  errands.finish_by(60)
  expect not errands.is_open(:ferry)
}

test "one errand can close what another has opened" {
  var errands = Errands {}
  errands.tell(:hob_flood, 90)
  errands.tell(:osk_flood, 60)
  expect not errands.is_open(:causeway)
    and errands.blocking(:causeway).map(errand => errand.signal) == [:osk_flood]
  expect errands.next_change(:causeway) == 60
  errands.tell(:osk_dinner, 70)
  expect errands.is_open(:causeway) and errands.next_change(:causeway) == 90
}

test "a road that two errands block stays shut until both end" {
  var errands = Errands {}
  errands.tell(:wren_flood, 80)
  errands.tell(:bram_fire, 60)
  expect errands.next_change(:cinder_lane) == 80
}
