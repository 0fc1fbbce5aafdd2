date,course,Beta
2026-02-01,100,100
2026-03-01,200,200
