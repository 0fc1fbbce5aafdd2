B, course ,date,A
,,,
200,125,2025-02-01,1e2
320.00,230,2026-03-01, 200 
