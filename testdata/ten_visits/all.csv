date,course,Alpha,Beta,Gamma
2000-04-01,230,200,,
2001-04-01,240,210,,
2002-04-01,250,220,,
2003-04-01,260,230,,
2004-04-01,270,240,,
2005-04-01,280,250,,
2006-04-01,290,260,,
2007-04-01,300,270,,
2008-04-01,310,280,,
2009-04-01,320,290,,
2010-04-01,330,300,,
2011-04-01,340,310,,
2012-04-01,350,320,,
2013-04-01,360,330,,
2014-04-01,370,340,440,
2015-04-01,380,350,450,380
2016-04-01,390,360,460,390
2017-04-01,400,370,470,400
2018-04-01,410,380,480,410
2019-04-01,420,390,490,420
2020-04-01,430,400,500,430
2021-04-01,440,410,510,440
2022-04-01,450,420,520,450
2023-04-01,460,430,530,460
