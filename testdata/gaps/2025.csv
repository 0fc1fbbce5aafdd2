date,course,b,a,dead
2025-01-01,130,200,100,
2025-02-01,900,bad,150,
2025-03-01,,250,160,5
