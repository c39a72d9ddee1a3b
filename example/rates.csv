employee,job,rate,from
Ana Ruiz,cook,22.00,
Ana Ruiz,host,18.50,
Ben Okafor,driver,24.00,
Ben Okafor,driver,25.25,2026-12-20
