checking["ann"] = 70
savings["ann"] = 80
