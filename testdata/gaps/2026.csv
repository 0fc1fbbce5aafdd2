date,course,a,b
2026-01-01,270,300,200
2026-02-01,900,,300
