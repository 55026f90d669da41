name,ra,dec
M1,05:34:32,+22:00:52
M3,13:42:12,+28:22:38
M13,16:41:41,+36:27:36
M15,21:29:58,+12:10:01
M31,00:42:44,+41:16:09
M33,01:33:51,+30:39:37
M35,06:08:54,+24:20:00
M42,05:35:17,-05:23:28
M44,08:40:24,+19:59:00
M45,03:47:24,+24:07:00
M51,13:29:53,+47:11:43
M67,08:51:18,+11:49:00
M81,09:55:33,+69:03:55
M82,09:55:52,+69:40:47
M101,14:03:13,+54:20:57
NGC 253,00:47:33,-25:17:18
NGC 891,02:22:33,+42:20:57
NGC 2403,07:36:51,+65:36:09
NGC 7331,22:37:04,+34:24:56
Andromeda Galaxy,00:42:44,+41:16:09
Crab Nebula,05:34:32,+22:00:52
Orion Nebula,05:35:17,-05:23:28
Owl Nebula,11:14:48,+55:01:09
Whirlpool Galaxy,13:29:53,+47:11:43
Algol,03:08:10,+40:57:20
Polaris,02:31:49,+89:15:51
Vega,18:36:56,+38:47:01
