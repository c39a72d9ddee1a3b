employee,date,amount,kind
Ana Ruiz,2026-12-11,60.00,earned
Ben Okafor,2026-12-23,100.00,discretionary
