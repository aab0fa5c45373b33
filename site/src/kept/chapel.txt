g3 d4 d5 g5, g3 d4 c5 a5, c4 g4 d5 g5, c4 e4 a4 e5, g3 d4 c5 g5, and home is the chapel
380 barrel x3: marta_dinner bram_dinner tam_storm / marta: bram_dinner osk_flood / tam: quill_storm ives_dinner
390 barrel x5:
410 churn x1: wren_dinner bram_dinner
430 watering_can x4:
440 watering_can x5:
450 watering_can x2:
470 churn x3: wren_dinner marta_dinner bram_dinner / marta: bram_dinner osk_flood
550 copper_pan x5: marta_wedding osk_wedding tam_wolf
560 copper_pan x2: marta_funeral osk_dinner
570 soup_pot x4: marta_dinner osk_flood / marta:
620 wheel x1: marta_funeral osk_dinner hob_flood
640 chapel_bell x5: hob_flood
650 home at the chapel
