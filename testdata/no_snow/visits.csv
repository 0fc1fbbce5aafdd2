date,course,A,B,C
2025-05-01,0,0,0,0
2026-05-01,0,0,0,0
