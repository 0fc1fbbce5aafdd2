date,course,Old,notes
2021-02-01,100,110,windy
2021-04-01,300,310,
2022-04-01,250,260,"icy, late"
2023-02-01,120,130,
2023-04-01,400,410,
2024-02-01,90,100,
2024-04-01,280,290,burned in August
