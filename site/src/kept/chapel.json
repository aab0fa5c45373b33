{"seed":987656925,"moves":[{"walk":"inn"},{"walk":"forge"},{"strike":["barrel",3]},{"strike":["barrel",5]},{"walk":"ditch"},{"strike":["churn",1]},{"walk":"orchard"},{"strike":["watering_can",4]},{"strike":["watering_can",5]},{"strike":["watering_can",2]},{"walk":"ditch"},{"strike":["churn",3]},{"walk":"inn"},"rest",{"strike":["copper_pan",5]},{"strike":["copper_pan",2]},{"strike":["soup_pot",4]},{"walk":"forge"},{"walk":"pasture"},{"walk":"quarry"},{"walk":"mill"},{"strike":["wheel",1]},{"walk":"chapel"},{"strike":["chapel_bell",5]},"stay_for_good"]}
