date,course,Alpha,Beta
2025-10-01,40,20,60
2025-02-01,125,100,200
2025-09-30,50,40,80
