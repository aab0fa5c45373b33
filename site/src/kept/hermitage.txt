c4 e4 d5 e5, c4 g4 d5 e5, a3 e4 a4 g5, g3 d4 d5 e5, g3 g4 d5 e5, and home is the hermitage
440 barrel x2: marta_dinner bram_dinner tam_storm / marta: bram_dinner osk_flood / tam: quill_storm ives_dinner
470 barrel x3:
480 anvil x4: wren_dinner bram_fire tam_wolf quill_fire ives_flood
510 crowbar x1: hob_fire agnes_dinner / hob: osk_wedding agnes_wedding
520 crowbar x4: osk_wedding hob_fire agnes_wedding / hob: osk_wedding agnes_wedding
600 trough x2: tam_storm / tam: bram_dinner quill_storm ives_dinner
620 bowl x5: ives_flood
630 hermitage_bell x2: tam_storm quill_storm ives_dinner / tam: quill_storm ives_dinner
640 hermitage_bell x3: tam_storm quill_storm ives_dinner / tam: quill_storm ives_dinner
650 home at the hermitage
