id,category,keep,after
FIN-7,finance,7 years,created
PAY-6,payroll,6 years,employee left
CON-6,contracts,6 years,contract ended
GOV-P,minutes,permanent,
