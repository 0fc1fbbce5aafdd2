
date,course,A,B,C
