date,course,A,B
2026-02-01,150,100,200
2026-03-01,118,117,119
