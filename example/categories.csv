id,parent
finance,
invoices,finance
payroll,finance
contracts,
leases,contracts
minutes,
