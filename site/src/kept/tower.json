{"seed":987654560,"moves":[{"walk":"inn"},{"walk":"forge"},{"strike":["barrel",2]},{"strike":["barrel",4]},{"walk":"ditch"},{"strike":["horseshoe",3]},{"walk":"orchard"},{"strike":["cider_vat",2]},{"strike":["watering_can",2]},{"strike":["cider_vat",2]},{"strike":["cider_vat",1]},{"walk":"ditch"},{"walk":"inn"},{"strike":["copper_pan",3]},{"strike":["soup_pot",4]},{"walk":"forge"},{"walk":"pasture"},{"strike":["shears",4]},{"strike":["shears",4]},{"strike":["shears",1]},{"walk":"tower"},{"strike":["tower_bell",3]},{"strike":["tower_bell",2]},{"strike":["tower_bell",4]},"rest","stay_for_good"]}
