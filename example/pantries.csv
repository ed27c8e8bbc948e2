pantry,need,fridge_space
Eastside,240,4
St. Anne's,150,8
Corner Shelf,6,0
