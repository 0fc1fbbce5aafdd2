date,course,Alpha,Beta
2025-02-01,125,100,200
2025-03-01,230,200,320
2025-04-01,,260,400
2026-02-01,152,113,191
2026-03-01,262.5,221,304
