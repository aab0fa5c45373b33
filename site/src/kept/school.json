{"seed":987656102,"moves":[{"walk":"inn"},{"walk":"forge"},{"strike":["barrel",3]},{"strike":["anvil",1]},{"walk":"ditch"},{"walk":"orchard"},{"strike":["watering_can",3]},{"strike":["cider_vat",5]},{"walk":"school"},{"strike":["school_bell",4]},{"strike":["school_bell",3]},"rest","stay_for_good"]}
