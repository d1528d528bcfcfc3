style,Polo P-204
sizes,S,M,L,XL
base_size,M
sewing_variation,1/8
step_tolerance,3/8
max_adjustment,1
point,stage,basis,plus,minus,S,M,L,XL,max_shrinkage_percent
Chest,unwashed,flat,1/2,1/4,19 1/2,20 1/2,21 1/2,23,4
Chest,washed,flat,1/2,-1/4,19,20,21,22 1/2,
Body length,unwashed,straight,1/2,3/8,27 1/4,28,28 3/4,29 1/2,5
