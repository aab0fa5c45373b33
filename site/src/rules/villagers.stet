// The villagers, the signals that each one knows, and what they do on hearing them.
import ./hearing { is_closest }
import ./sounds { Call, Sound }
import ./things { Timbre }
import ./valley { Paces, Point, Road }

pub table Villager | label: Str     | trade: Str   | post: Point {
  wren             | "Wren"         | "goose girl" | Point(272, 622)
  marta            | "Marta"        | "cook"       | Point(425, 452)
  bram             | "Bram"         | "smith"      | Point(243, 462)
  osk              | "Osk"          | "ferryman"   | Point(574, 505)
  tam              | "Tam"          | "shepherd"   | Point(358, 368)
  hob              | "Hob"          | "miller"     | Point(788, 462)
  quill            | "Miss Quill"   | "teacher"    | Point(148, 398)
  ives             | "Old Ives"     | "hermit"     | Point(38, 190)
  pike             | "Pike"         | "watchman"   | Point(448, 182)
  agnes            | "Sister Agnes" | "doorkeeper" | Point(958, 250)
}

pub table Meaning | label: Str {
  dinner          | "dinner"
  wedding         | "a wedding"
  flood           | "a flood"
  fire            | "a fire"
  wolf            | "a wolf"
  storm           | "a storm"
  funeral         | "a funeral"
}

// Some errands end with passing the word on, which others can mistake in their turn.
pub table Alarm | call: Call   | reach: Paces | timbre: Timbre {
  gong          | Call(:c4, 3) | 150          | :bronze
  whistle       | Call(:a5, 3) | 240          | :breath
  horn          | Call(:g3, 2) | 230          | :breath
  bugle         | Call(:d5, 4) | 260          | :breath
  rattle        | Call(:g5, 4) | 270          | :wood
  handbell      | Call(:g4, 2) | 290          | :bronze
}

// Whoever knows a signal goes `to` a place on hearing it, and may open or close a road while there.
pub table Signal | who: Villager | meaning: Meaning | call: Call   | to: Point {
  wren_dinner    | :wren         | :dinner          | Call(:a4, 2) | Point(470, 578)
  wren_flood     | :wren         | :flood           | Call(:c4, 4) | Point(310, 552)
  wren_wolf      | :wren         | :wolf            | Call(:g5, 5) | Point(325, 655)
  marta_dinner   | :marta        | :dinner          | Call(:a3, 3) | Point(540, 428)
  marta_wedding  | :marta        | :wedding         | Call(:d5, 4) | Point(395, 440)
  marta_funeral  | :marta        | :funeral         | Call(:e4, 1) | Point(450, 365)
  bram_fire      | :bram         | :fire            | Call(:a4, 5) | Point(385, 528)
  bram_wedding   | :bram         | :wedding         | Call(:e5, 3) | Point(232, 405)
  bram_dinner    | :bram         | :dinner          | Call(:c4, 2) | Point(430, 505)
  osk_wedding    | :osk          | :wedding         | Call(:c5, 4) | Point(622, 462)
  osk_flood      | :osk          | :flood           | Call(:a3, 3) | Point(755, 545)
  osk_dinner     | :osk          | :dinner          | Call(:e4, 1) | Point(528, 522)
  tam_wolf       | :tam          | :wolf            | Call(:d5, 4) | Point(408, 290)
  tam_storm      | :tam          | :storm           | Call(:a3, 2) | Point(232, 300)
  tam_dinner     | :tam          | :dinner          | Call(:a4, 1) | Point(265, 352)
  hob_flood      | :hob          | :flood           | Call(:g3, 4) | Point(706, 545)
  hob_fire       | :hob          | :fire            | Call(:g5, 4) | Point(780, 385)
  hob_dinner     | :hob          | :dinner          | Call(:g4, 2) | Point(835, 455)
  quill_fire     | :quill        | :fire            | Call(:a4, 5) | Point(168, 505)
  quill_dinner   | :quill        | :dinner          | Call(:c5, 2) | Point(185, 432)
  quill_storm    | :quill        | :storm           | Call(:a3, 2) | Point(150, 352)
  ives_dinner    | :ives         | :dinner          | Call(:a3, 2) | Point(185, 262)
  ives_flood     | :ives         | :flood           | Call(:d4, 5) | Point(45, 150)
  pike_fire      | :pike         | :fire            | Call(:e5, 5) | Point(545, 250)
  pike_wolf      | :pike         | :wolf            | Call(:g4, 2) | Point(420, 195)
  pike_storm     | :pike         | :storm           | Call(:g3, 1) | Point(552, 175)
  agnes_wedding  | :agnes        | :wedding         | Call(:g5, 4) | Point(838, 335)
  agnes_funeral  | :agnes        | :funeral         | Call(:c4, 1) | Point(852, 282)
  agnes_dinner   | :agnes        | :dinner          | Call(:e5, 1) | Point(945, 305)
}

pub fn Villager.signals(self) -> List<Signal> { Signal.all.filter(signal => signal.who == self) }

// What the villager takes a call to be.
pub fn Villager.interpret(self, call: Call) -> Signal {
  // It's a signal that they know, none that they know is closer, and a tie goes to the first.
  claim result.who == self and is_closest(result, call)
  claim every other: Signal {
    if other.who == self { call.distance(result.call) <= call.distance(other.call) }
  }

  claim every other: Signal {
    if other.who == self and Int(other) < Int(result) {
      call.distance(result.call) < call.distance(other.call)
    }
  }

  @signals().min_by(signal => call.distance(signal.call)) else panic("everyone knows a signal")
}

pub table road_opened_by(signal: Signal) -> Road? {
  :wren_dinner or :wren_flood => :goose_lane
  :osk_wedding                => :ferry
  :tam_wolf                   => :drove
  :hob_flood                  => :causeway
  :quill_fire                 => :school_path
  :ives_dinner                => :cliff_path
  :pike_fire                  => :tower_track
  :agnes_funeral              => :abbey_steps
  else                        => none
}

pub table road_closed_by(signal: Signal) -> Road? {
  :wren_flood or :bram_fire => :cinder_lane
  :marta_wedding            => :high_street
  :osk_flood                => :causeway
  :tam_wolf                 => :tower_track
  :hob_fire                 => :quarry_road
  :pike_fire                => :high_bridge
  else                      => none
}

pub table alarm_raised_by(signal: Signal) -> Alarm? {
  :wren_wolf    => :whistle
  :marta_dinner => :gong
  :tam_storm    => :horn
  :hob_fire     => :rattle
  :pike_wolf    => :bugle
  :agnes_dinner => :handbell
  else          => none
}

// Each alarm belongs to one signal.
pub fn Alarm.raised_for(self) -> Signal {
  claim every signal: Signal { (signal == result) == (alarm_raised_by(signal) == self) }

  Signal.all.first_where(signal => alarm_raised_by(signal) == self) else panic("nobody raises it")
}

// An alarm is sounded from the place that the errand leads to.
pub fn Signal.alarm_sound(self) -> Sound? {
  claim (result is none) == (alarm_raised_by(self) is none)
  claim if result is some(sound) and alarm_raised_by(self) is some(raised) {
    (sound.call, sound.reach, sound.from) == (raised.call, raised.reach, @to)
      and sound.maker == @who
  }

  alarm = try alarm_raised_by(self)
  Sound { call: alarm.call, from: @to, reach: alarm.reach, maker: @who }
}
