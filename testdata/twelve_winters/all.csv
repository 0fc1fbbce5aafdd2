date,course,Alpha
2010-04-01,10.00,9.91
2011-04-01,10.00,10.07
2012-04-01,10.00,9.95
2013-04-01,10.00,10.05
2014-04-01,10.00,9.97
2015-04-01,10.00,10.03
2016-04-01,10.00,9.98
2017-04-01,10.00,10.01
2018-04-01,10.00,9.99
2019-04-01,10.00,10.00
2020-04-01,10.00,9.98
2021-04-01,10.00,10.00
