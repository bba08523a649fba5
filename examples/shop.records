config["vat"] = 20
price["nut"] = 3
price["bolt"] = 5
stock["nut"] = 10
stock["bolt"] = 10
