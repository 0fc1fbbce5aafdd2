date,course,A,B,notes
2025-02-01,125,100,200,windy
,,,,new tube
2025-03-01,112,111,115,
