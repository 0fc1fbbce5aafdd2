date,course,a
2025-01-01,100,bad
