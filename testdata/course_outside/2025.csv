date,course,Alpha,Beta,Gamma
2025-02-01,100,100,200,
2025-03-01,160,200,300,
