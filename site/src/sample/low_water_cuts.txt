00:00:01:00
00:00:06:00
00:00:13:00
00:00:20:00
00:00:27:05
00:00:31:20
00:00:43:15
00:00:47:05
00:00:51:00
00:00:54:02
00:01:00:20
00:01:05:00
00:01:11:10
00:01:18:20
00:01:25:00
00:01:28:00
00:01:39:00
