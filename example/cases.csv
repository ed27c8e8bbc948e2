item,cases,chilled
Milk,9,yes
Yogurt,5,yes
Rice,12,no
Canned beans,7,no
