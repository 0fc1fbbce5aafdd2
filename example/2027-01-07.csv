pillow,swe,flag
Gin Flat,183,
Ostrander,262.5,ok
Tenaya,-99.9,bad
White Wolf,231,
