# Ann has 150 in all, and asks for 100 at two counters at once.
left  begin withdraw_checking("ann", 100)
right begin withdraw_savings("ann", 100)
left  commit
right commit
audit run statement("ann")
