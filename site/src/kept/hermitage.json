{"seed":987654638,"moves":["rest",{"walk":"inn"},{"walk":"forge"},{"strike":["barrel",2]},{"walk":"inn"},{"walk":"forge"},{"strike":["barrel",3]},{"strike":["anvil",4]},{"walk":"pasture"},{"walk":"quarry"},{"strike":["crowbar",1]},{"strike":["crowbar",4]},{"walk":"pasture"},"rest",{"strike":["trough",2]},{"walk":"hermitage"},{"strike":["bowl",5]},{"strike":["hermitage_bell",2]},{"strike":["hermitage_bell",3]},"stay_for_good"]}
