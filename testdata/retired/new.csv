date,course,New,Ridge,notes
2025-04-01,220,200,300,
2026-04-01,340,300,400,new tube
