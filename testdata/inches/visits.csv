date,course,Alpha,Beta,Gamma
2026-02-01,10,8,12,12
2026-03-01,15,14,18,14
2026-04-01,20,20,18,22
