g3 g4 d5 g5, g3 d4 c5 g5, g3 d4 d5 g5, a3 d4 a4 g5, c4 e4 a4 g5, and home is the tower
380 barrel x2: marta_dinner bram_dinner tam_storm / marta: bram_dinner osk_flood / tam: quill_storm ives_dinner
390 barrel x4:
410 horseshoe x3: wren_dinner bram_wedding
430 cider_vat x2:
440 watering_can x2:
450 cider_vat x2:
460 cider_vat x1:
490 copper_pan x3: marta_wedding osk_wedding tam_wolf
500 soup_pot x4: marta_dinner / marta: osk_flood
530 shears x4: tam_wolf pike_fire
540 shears x4: tam_wolf
550 shears x1: tam_dinner
570 tower_bell x3: marta_dinner osk_flood tam_storm pike_storm / marta: / tam: bram_dinner quill_storm ives_dinner
580 tower_bell x2: marta_dinner bram_dinner tam_storm ives_dinner pike_storm / marta: bram_dinner / tam: quill_storm ives_dinner
590 tower_bell x4: marta_dinner bram_dinner tam_storm ives_dinner pike_storm / marta: bram_dinner / tam: quill_storm ives_dinner
660 home at the tower
