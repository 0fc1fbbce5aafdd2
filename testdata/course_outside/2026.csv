date,course,Alpha,Beta
2026-02-01,110,100,200
2026-03-01,130,120,220
2026-04-01,210,200,
