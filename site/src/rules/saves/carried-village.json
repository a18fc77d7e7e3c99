{"current":{"setup":{"carried":[12,[{"place":["tanuki",18]},{"place":["tanuki",10]},{"place":["tanuki",51]},{"place":[{"building":"kettle"},44]},{"place":[{"building":"bridge"},19]},"dawn",{"place":[{"building":"shrine"},33]},{"place":["tanuki",37]},{"place":["tanuki",22]},{"place":["tanuki",26]},{"place":[{"building":"shrine"},24]},"dawn",{"place":["tanuki",17]},{"place":[{"building":"well"},1]},{"place":["tanuki",21]},{"place":[{"building":"house"},5]},{"place":["tanuki",28]},"dawn",{"place":["tanuki",36]},{"place":["tanuki",25]},{"place":["tanuki",16]},{"place":[{"building":"house"},29]},{"place":[{"building":"house"},9]},"dawn",{"place":["tanuki",38]},{"place":["tanuki",45]},{"place":["tanuki",13]},{"place":[{"building":"house"},42]},{"place":[{"building":"lantern"},46]}]]},"moves":[{"place":[{"building":"lantern"},12]},{"place":[{"building":"house"},27]}]},"shelf":[],"tales_won":[],"best_scores":[[12,341]],"album":[]}
