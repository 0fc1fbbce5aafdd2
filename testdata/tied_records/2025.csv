date,course,Alpha,Gamma
2025-02-01,90,80,
2025-03-01,150,100,200
