not read