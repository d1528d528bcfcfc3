size,sample,point,stage,basis,inches
S,1,Chest,unwashed,flat,19
M,1,Chest,unwashed,flat,20
L,1,Chest,unwashed,full,42 1/8
M,1,Chest,washed,flat,19 1/2
S,1,Body length,unwashed,straight,27 1/4
M,1,Body length,unwashed,straight,28 1/8
L,1,Body length,unwashed,straight,28 3/4
M,1,Body length,washed,straight,27 1/4
