{"seed":987654956,"moves":[{"walk":"inn"},{"walk":"forge"},{"strike":["anvil",2]},{"strike":["barrel",1]},{"walk":"ditch"},{"walk":"orchard"},"rest",{"strike":["watering_can",1]},{"walk":"ditch"},{"walk":"inn"},{"strike":["soup_pot",5]},{"strike":["soup_pot",5]},{"strike":["copper_pan",4]},{"walk":"ditch"},{"strike":["churn",1]},{"walk":"forge"},{"walk":"pasture"},{"walk":"quarry"},{"walk":"mill"},{"strike":["scoop",4]},"rest",{"walk":"quarry"},{"strike":["crowbar",2]},{"strike":["slab",5]},{"walk":"abbey"},{"strike":["abbey_bell",2]},{"strike":["abbey_bell",4]},"stay_for_good"]}
