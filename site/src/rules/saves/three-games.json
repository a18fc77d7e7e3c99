{"current":{"setup":{"sandbox":5},"moves":[{"place":["tanuki",13]},{"place":["tanuki",32]},{"place":[{"building":"house"},12]},{"place":["tanuki",9]},{"place":["tanuki",11]},{"place":["tanuki",19]},{"place":["tanuki",52]},{"place":["tanuki",42]},{"place":["tanuki",27]},"dusk","dawn",{"place":["tanuki",30]},{"place":["tanuki",20]},"dusk","dawn",{"place":[{"building":"house"},33]},{"place":[{"building":"well"},17]},{"place":[{"building":"kettle"},18]},{"place":["tanuki",2]},{"place":[{"building":"kettle"},16]},{"place":["tanuki",38]},{"place":["tanuki",31]},{"place":["tanuki",4]},{"place":["tanuki",25]},{"place":["tanuki",28]},{"place":[{"building":"lantern"},14]},{"place":["tanuki",51]},{"place":[{"building":"house"},41]},{"place":["tanuki",37]},{"place":["tanuki",50]},{"place":[{"building":"kettle"},1]},{"place":[{"building":"shrine"},5]},{"place":["tanuki",26]},{"place":["tanuki",36]},{"place":[{"building":"kettle"},43]},{"place":[{"building":"kettle"},35]},"dusk","dawn",{"place":["tanuki",10]},"dusk","dawn",{"place":["tanuki",46]},{"place":["tanuki",21]},{"place":[{"building":"shrine"},34]},{"place":[{"building":"kettle"},44]},"dusk","dawn","dusk","dawn","dusk","dawn","dusk","dawn",{"place":["tanuki",45]},{"place":[{"building":"house"},29]},"dusk","dawn","dusk","dawn"]},"shelf":[{"setup":{"tale":"uproar"},"moves":[{"place":["tanuki",20]},{"place":[{"building":"shrine"},12]}]},{"setup":{"festival":12},"moves":[{"place":["tanuki",18]},{"place":["tanuki",10]},{"place":["tanuki",51]},{"place":[{"building":"kettle"},44]},{"place":[{"building":"bridge"},19]},"dawn",{"place":[{"building":"shrine"},33]},{"place":["tanuki",37]},{"place":["tanuki",22]},{"place":["tanuki",26]},{"place":[{"building":"shrine"},24]},"dawn",{"place":["tanuki",17]},{"place":[{"building":"well"},1]},{"place":["tanuki",21]},{"place":[{"building":"house"},5]},{"place":["tanuki",28]},"dawn",{"place":["tanuki",36]},{"place":["tanuki",25]},{"place":["tanuki",16]},{"place":[{"building":"house"},29]},{"place":[{"building":"house"},9]},"dawn",{"place":["tanuki",38]},{"place":["tanuki",45]},{"place":["tanuki",13]},{"place":[{"building":"house"},42]},{"place":[{"building":"lantern"},46]}]}],"tales_won":["tea","uproar"],"best_scores":[[12,366]],"album":["house_lantern","kettle_lantern","house_shrine","lantern_shrine","well_lantern","bridge_lantern","kettle_bridge","well_shrine","well_bridge","bridge_shrine","house_bridge","house_kettle","house_well"]}
