date,course,Gin Flat,Ostrander
2026-02-01,125,100,200
2026-03-01,"250,200,400
2026-04-01,350,300,500
2026-05-01,150,100,300
