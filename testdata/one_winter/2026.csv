date,course,Alpha,Beta
2026-02-01,125,100,200
2026-03-01,,150,250
2026-04-01,350,300,500
