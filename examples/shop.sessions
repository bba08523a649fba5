a begin sell("nut", 2, 1)
b begin sell("bolt", 1, 2)
c begin set_price("nut", 10)
a commit
b commit
c commit
