name,kind,ra,dec
Andromeda Galaxy,galaxy,0:42.7,+41:16
NGC 188,cluster,0:47.4,+85:15
M33,galaxy,1:33.9,+30:40
Double Cluster,cluster,2:20.0,+57:08
Pleiades,cluster,3:47.4,+24:07
Crab Nebula,nebula,5:34.5,+22:01
Orion Nebula,nebula,5:35.3,-5:23
M35,cluster,6:08.9,+24:20
Castor,double,7:34.6,+31:53
Beehive,cluster,8:40.4,+19:40
M81,galaxy,9:55.6,+69:04
M82,galaxy,9:55.9,+69:41
M98,galaxy,12:13.8,+14:54
M99,galaxy,12:18.8,+14:25
M61,galaxy,12:21.9,+4:28
M100,galaxy,12:22.9,+15:49
M84,galaxy,12:25.1,+12:53
M85,galaxy,12:25.4,+18:11
M86,galaxy,12:26.2,+12:57
M49,galaxy,12:29.8,+8:00
M87,galaxy,12:30.8,+12:23
M88,galaxy,12:32.0,+14:25
M91,galaxy,12:35.4,+14:30
M89,galaxy,12:35.7,+12:33
M90,galaxy,12:36.8,+13:10
M58,galaxy,12:37.7,+11:49
M59,galaxy,12:42.0,+11:39
M60,galaxy,12:43.7,+11:33
Mizar,double,13:23.9,+54:56
Omega Centauri,cluster,13:26.8,-47:29
Whirlpool Galaxy,galaxy,13:29.9,+47:12
Great Cluster in Hercules,cluster,16:41.7,+36:28
Lagoon Nebula,nebula,18:03.8,-24:23
Ring Nebula,nebula,18:53.6,+33:02
Coathanger,other,19:25.4,+20:11
Albireo,double,19:30.7,+27:58
Dumbbell Nebula,nebula,19:59.6,+22:43
