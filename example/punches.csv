employee,job,in,out
Ana Ruiz,cook,2026-12-07 07:54,2026-12-07 16:05
Ana Ruiz,cook,2026-12-08 07:56,2026-12-08 18:04
Ana Ruiz,cook,2026-12-09 07:53,2026-12-09 16:02
Ana Ruiz,cook,2026-12-10 07:57,2026-12-10 16:06
Ana Ruiz,cook,2026-12-11 07:55,2026-12-11 16:00
Ana Ruiz,host,2026-12-12 16:58,2026-12-12 21:03
Ana Ruiz,cook,2026-12-14 07:55,2026-12-14 16:04
Ana Ruiz,cook,2026-12-15 08:02,2026-12-15 16:07
Ana Ruiz,cook,2026-12-21 07:53,2026-12-21 16:03
Ana Ruiz,host,2026-12-22 16:56,2026-12-22 21:05
Ben Okafor,driver,2026-12-07 06:04,2026-12-07 18:56
Ben Okafor,driver,2026-12-14 06:01,
Ben Okafor,driver,2026-12-15 05:58,2026-12-15 14:02
Ben Okafor,driver,2026-12-21 21:57,2026-12-22 06:01
