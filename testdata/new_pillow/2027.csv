date,course,Gin Flat,Ostrander,Tenaya
2027-01-02,50,40,80,50
