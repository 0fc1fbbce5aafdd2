date,course,Alpha,Beta,Gamma
2025-02-01,150,100,200,400
2025-03-01,300,200,400,500
2025-04-01,bad,,450,600
2025-05-01,200,,300,400
2026-02-01,175,100,200,300
2026-03-01,425,200,400,900
2026-04-01,400,300,bad,800
