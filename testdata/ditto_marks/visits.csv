date,course,A,B,notes
2025-02-01,125,100,200,windy
2025-03-01,230,200,320,"
2025-04-01,300,200,320,"
