name,kind,ra,dec
M1,nebula,5:34.5,22:01
M2,cluster,21:33.5,-0:49
M3,cluster,13:42.2,28:23
M4,cluster,16:23.6,-26:32
M5,cluster,15:18.6,2:05
M6,cluster,17:40.1,-32:13
M7,cluster,17:53.9,-34:49
M8,nebula,18:03.8,-24:23
M9,cluster,17:19.2,-18:31
M10,cluster,16:57.1,-4:06
M11,cluster,18:51.1,-6:16
M12,cluster,16:47.2,-1:57
M13,cluster,16:41.7,36:28
M14,cluster,17:37.6,-3:15
M15,cluster,21:30.0,12:10
M16,nebula,18:18.8,-13:47
M17,nebula,18:20.8,-16:11
M18,cluster,18:19.9,-17:08
M19,cluster,17:02.6,-26:16
M20,nebula,18:02.6,-23:02
M21,cluster,18:04.6,-22:30
M22,cluster,18:36.4,-23:54
M23,cluster,17:56.8,-19:01
M24,other,18:16.9,-18:29
M25,cluster,18:31.6,-19:15
M26,cluster,18:45.2,-9:24
M27,nebula,19:59.6,22:43
M28,cluster,18:24.5,-24:52
M29,cluster,20:23.9,38:32
M30,cluster,21:40.4,-23:11
M31,galaxy,0:42.7,41:16
M32,galaxy,0:42.7,40:52
M33,galaxy,1:33.9,30:39
M34,cluster,2:42.0,42:47
M35,cluster,6:08.9,24:20
M36,cluster,5:36.1,34:08
M37,cluster,5:52.4,32:33
M38,cluster,5:28.4,35:50
M39,cluster,21:32.2,48:26
M40,double,12:22.4,58:05
M41,cluster,6:46.0,-20:44
M42,nebula,5:35.4,-5:27
M43,nebula,5:35.6,-5:16
M44,cluster,8:40.1,19:59
M45,cluster,3:47.0,24:07
M46,cluster,7:41.8,-14:49
M47,cluster,7:36.6,-14:30
M48,cluster,8:13.8,-5:48
M49,galaxy,12:29.8,8:00
M50,cluster,7:03.2,-8:20
M51,galaxy,13:29.9,47:12
M52,cluster,23:24.2,61:35
M53,cluster,13:12.9,18:10
M54,cluster,18:55.1,-30:29
M55,cluster,19:40.0,-30:58
M56,cluster,19:16.6,30:11
M57,nebula,18:53.6,33:02
M58,galaxy,12:37.7,11:49
M59,galaxy,12:42.0,11:39
M60,galaxy,12:43.7,11:33
M61,galaxy,12:21.9,4:28
M62,cluster,17:01.2,-30:07
M63,galaxy,13:15.8,42:02
M64,galaxy,12:56.7,21:41
M65,galaxy,11:18.9,13:05
M66,galaxy,11:20.2,12:59
M67,cluster,8:50.4,11:49
M68,cluster,12:39.5,-26:45
M69,cluster,18:31.4,-32:21
M70,cluster,18:43.2,-32:18
M71,cluster,19:53.8,18:47
M72,cluster,20:53.5,-12:32
M73,other,20:58.9,-12:38
M74,galaxy,1:36.7,15:47
M75,cluster,20:06.1,-21:55
M76,nebula,1:42.4,51:34
M77,galaxy,2:42.7,-0:01
M78,nebula,5:46.7,0:03
M79,cluster,5:24.5,-24:33
M80,cluster,16:17.0,-22:59
M81,galaxy,9:55.6,69:04
M82,galaxy,9:55.8,69:41
M83,galaxy,13:37.0,-29:52
M84,galaxy,12:25.1,12:53
M85,galaxy,12:25.4,18:11
M86,galaxy,12:26.2,12:57
M87,galaxy,12:30.8,12:24
M88,galaxy,12:32.0,14:25
M89,galaxy,12:35.7,12:33
M90,galaxy,12:36.8,13:10
M91,galaxy,12:35.4,14:30
M92,cluster,17:17.1,43:08
M93,cluster,7:44.6,-23:52
M94,galaxy,12:50.9,41:07
M95,galaxy,10:44.0,11:42
M96,galaxy,10:46.8,11:49
M97,nebula,11:14.8,55:01
M98,galaxy,12:13.8,14:54
M99,galaxy,12:18.8,14:25
M100,galaxy,12:22.9,15:49
M101,galaxy,14:03.2,54:21
M102,galaxy,15:06.5,55:46
M103,cluster,1:33.2,60:42
M104,galaxy,12:40.0,-11:37
M105,galaxy,10:47.8,12:35
M106,galaxy,12:19.0,47:18
M107,cluster,16:32.5,-13:03
M108,galaxy,11:11.5,55:40
M109,galaxy,11:57.6,53:23
M110,galaxy,0:40.4,41:41
