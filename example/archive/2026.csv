date,course,Gin Flat,Ostrander,Tenaya,White Wolf
2026-01-29,180,168,213,152,221
2026-03-02,395,322,486,391,410
2026-03-30,538,489,652,470,596
2026-04-30,372,251,503,388,371
