a3 d4 a4 g5, a3 d4 d5 g5, a3 g4 c5 g5, a3 d4 c5 g5, c4 g4 c5 e5, and home is the abbey
380 anvil x2: wren_dinner marta_funeral bram_dinner tam_dinner quill_dinner
390 barrel x1: tam_storm quill_storm / tam: marta_dinner quill_storm ives_dinner / marta: bram_dinner osk_flood
480 watering_can x1: wren_dinner
510 soup_pot x5: wren_flood marta_dinner osk_flood / marta:
520 soup_pot x5: marta_dinner / marta:
530 copper_pan x4: marta_wedding tam_wolf
550 churn x1: wren_dinner marta_funeral
600 scoop x4: osk_wedding hob_fire / hob: osk_wedding agnes_wedding
680 crowbar x2: hob_fire agnes_dinner / hob: osk_wedding agnes_wedding
690 slab x5: hob_flood agnes_funeral
710 abbey_bell x2: agnes_funeral
720 abbey_bell x4: agnes_funeral
730 home at the abbey
