date,course,GinFlat,Ostrander
2027-01-02,50,40,80
