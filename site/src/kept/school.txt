a3 d4 d5 e5, a3 e4 d5 e5, a3 g4 c5 e5, a3 d4 c5 e5, c4 e4 d5 a5, and home is the school
380 barrel x3: marta_dinner bram_dinner tam_storm / marta: bram_dinner osk_flood / tam: quill_storm ives_dinner
390 anvil x1: wren_dinner bram_dinner tam_dinner quill_dinner ives_dinner
420 watering_can x3:
430 cider_vat x5: quill_fire
450 school_bell x4: tam_storm quill_storm ives_dinner / tam: quill_storm ives_dinner
460 school_bell x3: wren_flood bram_dinner tam_storm quill_storm ives_dinner / tam: quill_storm ives_dinner
530 home at the school
