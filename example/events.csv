id,matter,action,date,corrects
E1,contract:mill,ended,2020-03-31,
E2,contract:mill,ended,2021-03-31,E1
E3,employee:ann,left,2017-08-31,
