date,course,A,B

2025-02-01,125,100,deep
