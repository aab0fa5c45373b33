// What's said of each stop, road and errand.
import ../rules/valley { Road, Stop }
import ../rules/villagers { Signal }

pub table scene_at(stop: Stop) -> Str {
  :ditch     => "Nettles, mud, and the ruts of the cart that dropped you."
  :inn       => "Everything in this yard has been hit with a spoon before."
  :forge     => "It smells like the day you were born."
  :orchard   => "An apple falls on you. It is not your note."
  :pasture   => "Wind, wool, and two belfries on the skyline."
  :mill      => "Out on the lake, a steeple stands up to its knees."
  :quarry    => "Even the stones have opinions here."
  :school    => "The children have been late every day for a year."
  :hermitage => "Ives came here for the silence. The bell suits him."
  :tower     => "A fine view of every emergency, and no way to mention it."
  :abbey     => "The sisters have been guessing at matins."
  :chapel    => "Perch swim in the pews. The belfry is still dry."
}

// A nudge toward clearing a road's obstacle.
pub table hint_for(road: Road) -> Str {
  :goose_lane  => "They follow Wren anywhere, even to dinner."
  :drove       => "Tam would move them for a wolf."
  :ferry       => "Osk rows only for weddings."
  :school_path => "Miss Quill would open it for a fire. Coax her closer first."
  :cliff_path  => "Ives comes down for dinner, if a horn carries that far."
  :tower_track => "Pike would lift it for a fire."
  :abbey_steps => "Agnes opens it for funerals. Coax her closer first."
  :causeway    => "Hob would shut the sluice for a flood."
  else         => ""
}

// Each of these finishes a sentence such as "Wren took it for dinner, and …".
pub table deed(signal: Signal) -> Str {
  :wren_dinner   => "left for the inn with eleven geese in single file"
  :wren_flood    => "marched her geese up to Cinder Lane, forgetting that they float"
  :wren_wolf     => "hid behind the geese and blew her whistle"
  :marta_dinner  => "beat her gong over a soup that was still cold"
  :marta_wedding => "laid tables for ninety across the High Street"
  :marta_funeral => "went from door to door with a ham, asking who it was for"
  :bram_fire     => "formed a bucket chain of one across Cinder Lane"
  :bram_wedding  => "went behind the forge to wash his neck"
  :bram_dinner   => "left a horse standing in three shoes"
  :osk_wedding   => "put ribbons on the ferry and rowed for all comers"
  :osk_flood     => "began an ark, right across the causeway"
  :osk_dinner    => "turned up at the inn with his own spoon"
  :tam_wolf      => "ran the whole flock off the drove and onto the tower track"
  :tam_storm     => "climbed the knoll to blow his horn at a clear sky"
  :tam_dinner    => "ate tomorrow's cheese"
  :hob_flood     => "slammed the sluice, which drained the causeway"
  :hob_fire      => "heaped his flour on the quarry road and whirled his rattle"
  :hob_dinner    => "sat down to a pie that was meant for the abbey"
  :quill_fire    => "led the children out in pairs, leaving the gate wide open"
  :quill_dinner  => "lost the class halfway through the seven times table"
  :quill_storm   => "flew a kite with a key on it, for science"
  :ives_dinner   => "let down his ladder after a nine-year fast"
  :ives_flood    => "climbed his crag to say that he had told them so"
  :pike_fire     => "raised the barrier, only to wedge the fire cart on the high bridge"
  :pike_wolf     => "sounded the charge on his bugle, from where he stood"
  :pike_storm    => "left his post to take in the washing"
  :agnes_wedding => "slipped down to the quarry to pick flowers"
  :agnes_funeral => "unbarred the great gate, speaking well of the deceased"
  :agnes_dinner  => "rang her handbell through the middle of a psalm"
}
