date,course,A,B
2026-03-01,230,200
