name,ra,dec,mag
Polaris,2:31.8,+89:16,2.0
Yildun,17:32.2,+86:35,4.4
Epsilon UMi,16:46.0,+82:02,4.2
Zeta UMi,15:44.1,+77:48,4.3
Eta UMi,16:17.5,+75:45,5.0
Pherkad,15:20.7,+71:50,3.0
Kochab,14:50.7,+74:09,2.1
Dubhe,11:03.7,+61:45,1.8
Merak,11:01.8,+56:23,2.4
Phecda,11:53.8,+53:42,2.4
Megrez,12:15.4,+57:02,3.3
Alioth,12:54.0,+55:58,1.8
Mizar,13:23.9,+54:56,2.2
Alcor,13:25.2,+54:59,4.0
Alkaid,13:47.5,+49:19,1.9
Caph,0:09.2,+59:09,2.3
Schedar,0:40.5,+56:32,2.2
Navi,0:56.7,+60:43,2.5
Ruchbah,1:25.8,+60:14,2.7
Segin,1:54.4,+63:40,3.4
Alderamin,21:18.6,+62:35,2.5
Alfirk,21:28.7,+70:34,3.2
Errai,23:39.3,+77:38,3.2
Iota Cep,22:49.7,+66:12,3.5
Zeta Cep,22:10.9,+58:12,3.4
Betelgeuse,5:55.2,+7:24,0.5
Meissa,5:35.1,+9:56,3.4
Bellatrix,5:25.1,+6:21,1.6
Mintaka,5:32.0,-0:18,2.2
Alnilam,5:36.2,-1:12,1.7
Alnitak,5:40.8,-1:57,1.8
Saiph,5:47.8,-9:40,2.1
Rigel,5:14.5,-8:12,0.1
Sirius,6:45.1,-16:43,-1.5
Mirzam,6:22.7,-17:57,2.0
Wezen,7:08.4,-26:24,1.8
Adhara,6:58.6,-28:58,1.5
Aludra,7:24.1,-29:18,2.5
Procyon,7:39.3,+5:13,0.4
Gomeisa,7:27.2,+8:17,2.9
Aldebaran,4:35.9,+16:31,0.9
Tianguan,5:37.6,+21:09,3.0
Gamma Tau,4:19.8,+15:38,3.7
Ain,4:28.6,+19:11,3.5
Elnath,5:26.3,+28:36,1.7
Lambda Tau,4:00.7,+12:29,3.4
Alcyone,3:47.5,+24:06,2.9
Atlas,3:49.2,+24:03,3.6
Electra,3:44.9,+24:07,3.7
Maia,3:45.8,+24:22,3.9
Merope,3:46.3,+23:57,4.2
Taygeta,3:45.2,+24:28,4.3
Capella,5:16.7,+46:00,0.1
Menkalinan,5:59.5,+44:57,1.9
Mahasim,5:59.7,+37:13,2.6
Hassaleh,4:57.0,+33:10,2.7
Castor,7:34.6,+31:53,1.6
Pollux,7:45.3,+28:02,1.1
Wasat,7:20.1,+21:59,3.5
Alhena,6:37.7,+16:24,1.9
Mebsuta,6:43.9,+25:08,3.0
Tejat,6:23.0,+22:31,2.9
Regulus,10:08.4,+11:58,1.4
Eta Leo,10:07.3,+16:46,3.5
Algieba,10:20.0,+19:50,2.1
Adhafera,10:16.7,+23:25,3.4
Rasalas,9:52.8,+26:00,3.9
Epsilon Leo,9:45.9,+23:46,3.0
Zosma,11:14.1,+20:31,2.6
Denebola,11:49.1,+14:34,2.1
Chertan,11:14.2,+15:26,3.3
Spica,13:25.2,-11:10,1.0
Porrima,12:41.7,-1:27,2.7
Zavijava,11:50.7,+1:46,3.6
Minelauva,12:55.6,+3:24,3.4
Vindemiatrix,13:02.2,+10:58,2.8
Heze,13:34.7,-0:36,3.4
Gienah,12:15.8,-17:33,2.6
Algorab,12:29.9,-16:31,2.9
Kraz,12:34.4,-23:24,2.7
Minkar,12:10.1,-22:37,3.0
Arcturus,14:15.7,+19:11,-0.1
Izar,14:45.0,+27:04,2.4
Delta Boo,15:15.5,+33:19,3.5
Nekkar,15:01.9,+40:23,3.5
Seginus,14:32.1,+38:18,3.0
Muphrid,13:54.7,+18:24,2.7
Alphecca,15:34.7,+26:43,2.2
Vega,18:36.9,+38:47,0.0
Zeta Lyr,18:44.8,+37:36,4.3
Sheliak,18:50.1,+33:22,3.5
Sulafat,18:58.9,+32:41,3.3
Delta Lyr,18:54.5,+36:54,4.3
Deneb,20:41.4,+45:17,1.3
Sadr,20:22.2,+40:15,2.2
Albireo,19:30.7,+27:58,3.1
Fawaris,19:45.0,+45:08,2.9
Aljanah,20:46.2,+33:58,2.5
Altair,19:50.8,+8:52,0.8
Tarazed,19:46.3,+10:37,2.7
Okab,19:05.4,+13:52,3.0
Delta Aql,19:25.5,+3:07,3.4
Lambda Aql,19:06.2,-4:53,3.4
Theta Aql,20:11.3,-0:49,3.2
Rasalhague,17:34.9,+12:34,2.1
Eltanin,17:56.6,+51:29,2.2
Markab,23:04.8,+15:12,2.5
Scheat,23:03.8,+28:05,2.4
Algenib,0:13.2,+15:11,2.8
Homam,22:41.5,+10:50,3.4
Biham,22:10.2,+6:12,3.5
Enif,21:44.2,+9:53,2.4
Alpheratz,0:08.4,+29:05,2.1
Delta And,0:39.3,+30:52,3.3
Mirach,1:09.7,+35:37,2.1
Almach,2:03.9,+42:20,2.1
Mirfak,3:24.3,+49:52,1.8
Gamma Per,3:04.8,+53:30,2.9
Algol,3:08.2,+40:57,2.1
Delta Per,3:42.9,+47:47,3.0
Epsilon Per,3:57.9,+40:01,2.9
Zeta Per,3:54.1,+31:53,2.9
Hamal,2:07.2,+23:28,2.0
Diphda,0:43.6,-17:59,2.0
Menkar,3:02.3,+4:05,2.5
Alphard,9:27.6,-8:40,2.0
Fomalhaut,22:57.7,-29:37,1.2
Antares,16:29.4,-26:26,1.0
Acrab,16:05.4,-19:48,2.6
Dschubba,16:00.3,-22:37,2.3
Fang,15:58.9,-26:07,2.9
Larawag,16:50.2,-34:18,2.3
Zeta Sco,16:54.6,-42:22,3.6
Sargas,17:37.3,-43:00,1.9
Kappa Sco,17:42.5,-39:02,2.4
Shaula,17:33.6,-37:06,1.6
Alnasl,18:05.8,-30:25,3.0
Kaus Media,18:21.0,-29:50,2.7
Kaus Borealis,18:28.0,-25:25,2.8
Phi Sgr,18:45.7,-26:59,3.2
Nunki,18:55.3,-26:18,2.1
Tau Sgr,19:06.9,-27:40,3.3
Ascella,19:02.6,-29:53,2.6
Kaus Australis,18:24.2,-34:23,1.8
Acrux,12:26.6,-63:06,0.8
Gacrux,12:31.2,-57:07,1.6
Mimosa,12:47.7,-59:41,1.3
Imai,12:15.1,-58:45,2.8
Rigil Kentaurus,14:39.6,-60:50,-0.3
Hadar,14:03.8,-60:22,0.6
Epsilon Cen,13:39.9,-53:28,2.3
Muhlifain,12:41.5,-48:58,2.2
Zeta Cen,13:55.5,-47:17,2.6
Menkent,14:06.7,-36:22,2.1
Canopus,6:24.0,-52:42,-0.7
Avior,8:22.5,-59:31,1.9
Aspidiske,9:17.1,-59:17,2.2
Theta Car,10:43.0,-64:24,2.8
Miaplacidus,9:13.2,-69:43,1.7
Achernar,1:37.7,-57:14,0.5
Atria,16:48.7,-69:02,1.9
Peacock,20:25.6,-56:44,1.9
Alnair,22:08.2,-46:58,1.7
