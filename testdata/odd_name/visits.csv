date,course,A,B,--archive
2025-02-01,125,100,200,x
2026-03-01,230,200,320,
