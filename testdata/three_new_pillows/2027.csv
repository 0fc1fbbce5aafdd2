date,course,Gin Flat,Ostrander,Dana,Tenaya,White Wolf
2027-01-02,50,40,80,50,55,
