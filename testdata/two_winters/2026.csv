date,course,Alpha,Beta
2026-03-01,300,200,400
