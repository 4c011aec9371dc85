# Each line is one stroke of the pen, through stars of stars.csv.
Ursa Minor: Polaris, Yildun, Epsilon UMi, Zeta UMi, Kochab, Pherkad, Eta UMi, Zeta UMi
Ursa Major: Alkaid, Mizar, Alioth, Megrez, Dubhe, Merak, Phecda, Megrez
Cassiopeia: Caph, Schedar, Navi, Ruchbah, Segin
Cepheus: Alderamin, Alfirk, Errai, Iota Cep, Zeta Cep, Alderamin
Orion: Betelgeuse, Meissa, Bellatrix, Mintaka, Rigel, Saiph, Alnitak, Betelgeuse
Orion: Mintaka, Alnilam, Alnitak
Canis Major: Mirzam, Sirius, Wezen, Adhara
Canis Major: Wezen, Aludra
Canis Minor: Procyon, Gomeisa
Taurus: Tianguan, Aldebaran, Gamma Tau, Ain, Elnath
Taurus: Gamma Tau, Lambda Tau
Auriga: Capella, Menkalinan, Mahasim, Elnath, Hassaleh, Capella
Gemini: Alhena, Wasat, Pollux, Castor, Mebsuta, Tejat
Leo: Epsilon Leo, Rasalas, Adhafera, Algieba, Eta Leo, Regulus, Chertan, Denebola, Zosma, Algieba
Virgo: Zavijava, Porrima, Spica, Heze, Minelauva, Vindemiatrix
Virgo: Porrima, Minelauva
Corvus: Gienah, Algorab, Kraz, Minkar, Gienah
Boötes: Muphrid, Arcturus, Izar, Delta Boo, Nekkar, Seginus, Arcturus
Lyra: Vega, Zeta Lyr, Sheliak, Sulafat, Delta Lyr, Zeta Lyr
Cygnus: Deneb, Sadr, Albireo
Cygnus: Fawaris, Sadr, Aljanah
Aquila: Delta Aql, Okab, Tarazed, Altair, Theta Aql, Delta Aql, Lambda Aql
Pegasus: Markab, Scheat, Alpheratz, Algenib, Markab, Homam, Biham, Enif
Andromeda: Alpheratz, Delta And, Mirach, Almach
Perseus: Gamma Per, Mirfak, Delta Per, Epsilon Per, Zeta Per
Perseus: Mirfak, Algol
Scorpius: Acrab, Dschubba, Fang
Scorpius: Dschubba, Antares, Larawag, Zeta Sco, Sargas, Kappa Sco, Shaula
Sagittarius: Kaus Media, Kaus Borealis, Phi Sgr, Nunki, Tau Sgr, Ascella, Kaus Australis, Alnasl, Kaus Media
Crux: Acrux, Gacrux
Crux: Mimosa, Imai
Centaurus: Rigil Kentaurus, Hadar, Epsilon Cen, Muhlifain, Zeta Cen, Menkent
Carina: Canopus, Avior, Aspidiske, Theta Car, Miaplacidus
