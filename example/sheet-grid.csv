point,stage,basis,S #1,M #1,L #1,XL #1
Chest,unwashed,flat,-1/2,20,21 1/16,
Chest,washed,flat,,-1/2,,
Body length,unwashed,straight,ok,+1/8,0,
Body length,washed,straight,,27 1/4,,
