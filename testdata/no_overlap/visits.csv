date,course,a,b
2025-01-01,100,100,
2026-01-01,100,,100
