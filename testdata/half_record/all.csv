date,course,Alpha,Beta,Gamma
2025-02-01,100,90,,
2025-03-01,200,170,,
2025-04-01,300,260,bad,
2026-02-01,140,100,200,
2026-03-01,280,200,400,280
2026-04-01,380,300,500,380
2026-05-01,,150,250,190
