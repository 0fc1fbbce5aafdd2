date,course,A,B,notes
2025-02-01,125,100,200,windy
2026-03-01,230,200,320,
