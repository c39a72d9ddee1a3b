employee,period_end,gross
Ana Ruiz,2026-12-12,1123.09
Ben Okafor,2026-12-12,384.00
Ana Ruiz,2026-12-19,352.00
Ben Okafor,2026-12-19,384.00
