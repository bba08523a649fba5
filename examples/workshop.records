booked["lathe", 13, "bob"] = 1
booked["lathe", 14, "ann"] = 3
