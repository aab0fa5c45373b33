cart_track joins ditch and inn, and is open
cinder_lane joins ditch and forge, and is open
high_street joins inn and forge, and is open
high_bridge joins pasture and quarry, and is open
quarry_road joins mill and quarry, and is open
goose_lane joins ditch and orchard, and is shut
drove joins forge and pasture, and is shut
ferry joins inn and mill, and is shut
school_path joins orchard and school, and is shut
cliff_path joins pasture and hermitage, and is shut
tower_track joins pasture and tower, and is shut
abbey_steps joins quarry and abbey, and is shut
causeway joins mill and chapel, and is shut
churn at the ditch sounds e4 e5 to wren marta wren_dinner wren_flood wren_wolf marta_wedding bram_fire bram_dinner osk_dinner
horseshoe at the ditch sounds e5 a5 to wren wren_dinner wren_flood wren_wolf bram_fire bram_dinner
soup_pot at the inn sounds a3 e4 to marta osk wren_dinner marta_dinner marta_wedding marta_funeral bram_fire bram_dinner osk_dinner
copper_pan at the inn sounds a4 e5 to marta osk tam wren_dinner marta_dinner marta_wedding marta_funeral bram_fire bram_dinner osk_wedding osk_dinner
anvil at the forge sounds a4 a5 to wren marta bram tam quill wren_dinner wren_flood wren_wolf marta_wedding marta_funeral bram_fire bram_wedding bram_dinner tam_wolf tam_storm tam_dinner quill_fire quill_dinner quill_storm ives_dinner
barrel at the forge sounds a3 a4 to marta bram tam wren_flood marta_wedding bram_fire bram_wedding tam_dinner quill_dinner
cider_vat at the orchard sounds g3 g4 to wren bram quill_fire quill_dinner
watering_can at the orchard sounds c5 g5 to wren quill_fire
trough at the pasture sounds c4 c5 to tam tam_wolf tam_storm tam_dinner
shears at the pasture sounds d5 g5 to tam pike marta_funeral bram_wedding tam_wolf tam_storm tam_dinner ives_dinner pike_wolf
wheel at the mill sounds g3 d4 to osk hob marta_dinner osk_wedding osk_flood hob_flood hob_fire hob_dinner agnes_wedding
scoop at the mill sounds d5 a5 to osk hob osk_wedding osk_flood hob_flood hob_fire hob_dinner agnes_wedding
slab at the quarry sounds c4 g4 to hob_fire agnes_wedding agnes_funeral
crowbar at the quarry sounds g5 a5 to hob agnes marta_dinner osk_wedding osk_flood hob_flood hob_fire hob_dinner pike_fire pike_storm agnes_wedding agnes_funeral agnes_dinner
school_bell at the school sounds c4 d4 c5 e5 to wren bram tam quill ives wren_flood marta_wedding bram_fire bram_wedding tam_storm tam_dinner quill_fire quill_dinner quill_storm ives_dinner ives_flood
scuttle at the school sounds g4 d5 to quill bram_wedding quill_fire quill_dinner quill_storm
hermitage_bell at the hermitage sounds a3 d4 c5 a5 to bram tam quill ives bram_wedding tam_wolf tam_storm tam_dinner quill_fire quill_dinner quill_storm ives_dinner ives_flood pike_wolf
bowl at the hermitage sounds d4 c5 to ives ives_dinner ives_flood
tower_bell at the tower sounds c4 d4 a4 g5 to marta osk tam pike marta_dinner marta_wedding marta_funeral bram_dinner osk_wedding tam_wolf tam_storm tam_dinner ives_dinner pike_fire pike_wolf pike_storm
helmet at the tower sounds c5 g5 to pike pike_fire pike_wolf pike_storm
abbey_bell at the abbey sounds g3 g4 d5 e5 to hob agnes hob_fire hob_dinner agnes_wedding agnes_funeral agnes_dinner
font at the abbey sounds d4 d5 to agnes agnes_funeral agnes_dinner
chapel_bell at the chapel sounds c4 d4 d5 e5 to osk hob osk_wedding osk_flood hob_flood hob_fire hob_dinner agnes_wedding agnes_funeral agnes_dinner
anchor at the chapel sounds g3 g4 to hob osk_flood hob_flood hob_dinner
wren_dinner opens goose_lane
wren_flood opens goose_lane
wren_flood shuts cinder_lane
wren_wolf sounds a5 x3 to wren marta bram wren_dinner wren_flood wren_wolf marta_wedding bram_fire bram_dinner quill_fire
marta_dinner sounds c4 x3 to marta osk marta_dinner marta_wedding marta_funeral bram_dinner osk_wedding osk_dinner
marta_wedding shuts high_street
bram_fire shuts cinder_lane
osk_wedding opens ferry
osk_flood shuts causeway
tam_wolf opens drove
tam_wolf shuts tower_track
tam_storm sounds g3 x2 to bram tam quill ives marta_wedding marta_funeral bram_wedding tam_wolf tam_storm tam_dinner quill_fire quill_dinner quill_storm ives_dinner pike_wolf
hob_flood opens causeway
hob_fire shuts quarry_road
hob_fire sounds g5 x4 to osk hob agnes marta_dinner osk_wedding osk_flood hob_flood hob_fire hob_dinner agnes_wedding agnes_funeral agnes_dinner
quill_fire opens school_path
ives_dinner opens cliff_path
pike_fire opens tower_track
pike_fire shuts high_bridge
pike_wolf sounds d5 x4 to marta tam pike marta_wedding marta_funeral tam_wolf tam_storm tam_dinner ives_dinner pike_fire pike_wolf pike_storm
agnes_funeral opens abbey_steps
agnes_dinner sounds g4 x2 to hob agnes hob_fire hob_dinner agnes_wedding agnes_funeral agnes_dinner
wren x1: dinner dinner dinner dinner dinner dinner dinner dinner dinner dinner dinner dinner
wren x2: dinner dinner dinner dinner dinner dinner dinner dinner dinner dinner dinner dinner
wren x3: flood flood flood flood dinner dinner dinner dinner dinner dinner wolf wolf
wren x4: flood flood flood flood flood flood dinner dinner wolf wolf wolf wolf
wren x5: flood flood flood flood flood flood wolf wolf wolf wolf wolf wolf
marta x1: funeral funeral funeral funeral funeral funeral funeral funeral funeral funeral funeral funeral
marta x2: dinner dinner dinner funeral funeral funeral funeral wedding wedding wedding wedding wedding
marta x3: dinner dinner dinner dinner dinner dinner wedding wedding wedding wedding wedding wedding
marta x4: dinner dinner dinner dinner wedding wedding wedding wedding wedding wedding wedding wedding
marta x5: dinner dinner dinner dinner wedding wedding wedding wedding wedding wedding wedding wedding
bram x1: dinner dinner dinner dinner dinner dinner dinner wedding wedding wedding wedding wedding
bram x2: dinner dinner dinner dinner dinner dinner dinner wedding wedding wedding wedding wedding
bram x3: dinner dinner dinner dinner dinner wedding wedding wedding wedding wedding wedding wedding
bram x4: dinner dinner dinner fire fire fire fire fire wedding wedding wedding wedding
bram x5: fire fire fire fire fire fire fire fire fire fire fire fire
osk x1: dinner dinner dinner dinner dinner dinner dinner dinner dinner dinner dinner dinner
osk x2: flood flood flood dinner dinner dinner dinner wedding wedding wedding wedding wedding
osk x3: flood flood flood flood flood wedding wedding wedding wedding wedding wedding wedding
osk x4: flood flood flood wedding wedding wedding wedding wedding wedding wedding wedding wedding
osk x5: flood flood flood wedding wedding wedding wedding wedding wedding wedding wedding wedding
tam x1: storm storm storm dinner dinner dinner dinner dinner dinner dinner dinner dinner
tam x2: storm storm storm storm storm dinner dinner dinner wolf wolf wolf wolf
tam x3: storm storm storm storm storm wolf wolf wolf wolf wolf wolf wolf
tam x4: storm storm storm wolf wolf wolf wolf wolf wolf wolf wolf wolf
tam x5: storm storm storm wolf wolf wolf wolf wolf wolf wolf wolf wolf
hob x1: flood dinner dinner dinner dinner dinner dinner dinner dinner dinner fire fire
hob x2: flood dinner dinner dinner dinner dinner dinner dinner dinner dinner fire fire
hob x3: flood flood flood dinner dinner dinner dinner dinner fire fire fire fire
hob x4: flood flood flood flood flood dinner fire fire fire fire fire fire
hob x5: flood flood flood flood flood dinner fire fire fire fire fire fire
quill x1: storm storm storm storm dinner dinner dinner dinner dinner dinner dinner dinner
quill x2: storm storm storm storm dinner dinner dinner dinner dinner dinner dinner dinner
quill x3: storm storm storm storm dinner dinner dinner dinner dinner dinner dinner dinner
quill x4: storm storm storm fire fire fire fire fire fire fire fire fire
quill x5: fire fire fire fire fire fire fire fire fire fire fire fire
ives x1: dinner dinner dinner dinner dinner dinner dinner dinner dinner dinner dinner dinner
ives x2: dinner dinner dinner dinner dinner dinner dinner dinner dinner dinner dinner dinner
ives x3: dinner dinner dinner dinner dinner dinner dinner dinner dinner dinner dinner dinner
ives x4: dinner dinner flood flood flood flood flood flood flood flood flood flood
ives x5: flood flood flood flood flood flood flood flood flood flood flood flood
pike x1: storm storm storm storm wolf wolf wolf wolf wolf wolf wolf wolf
pike x2: storm storm wolf wolf wolf wolf wolf wolf wolf wolf wolf wolf
pike x3: storm storm wolf wolf wolf wolf wolf wolf fire fire fire fire
pike x4: storm storm wolf wolf wolf wolf fire fire fire fire fire fire
pike x5: storm fire fire fire fire fire fire fire fire fire fire fire
agnes x1: funeral funeral funeral funeral funeral funeral dinner dinner dinner dinner dinner dinner
agnes x2: funeral funeral funeral funeral funeral funeral dinner dinner dinner dinner dinner dinner
agnes x3: funeral funeral funeral funeral funeral wedding wedding wedding wedding wedding wedding wedding
agnes x4: funeral funeral funeral wedding wedding wedding wedding wedding wedding wedding wedding wedding
agnes x5: funeral funeral funeral wedding wedding wedding wedding wedding wedding wedding wedding wedding
