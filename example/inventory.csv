id,kind,inside,categories,matters,created
BOX-1,box,,,,
MILL,folder,BOX-1,,,
LEASE-1,record,MILL,leases,contract:mill,2012-04-01
INV-1,record,MILL,invoices; leases,contract:mill,2018-11-30
INV-2,record,BOX-1,invoices,,2016-02-29
BOX-2,box,,,,
PAY-1,record,BOX-2,payroll,employee:ann,2015-01-31
PAY-2,record,BOX-2,payroll,employee:bo,2015-01-31
MIN-1,record,,minutes,,1998-05-12
