date,course,Gin Flat,Ostrander,Tenaya,White Wolf
2025-01-30,274,229,340,251,302
2025-02-27,489,437,571,462,488
2025-03-31,702,610,838,671,765
2025-04-29,561,402,749,bad,590
