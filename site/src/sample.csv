Rider,Team,Start km 0,Old Mill km 19,Sluice km 38,Sea Dike km 56,Lighthouse km 73,Polder Road km 91,Swing Bridge km 108,Cobbles km 124,Dunes km 137,Finish km 151
Anna Bielak,Atlas Pro,0:00:00,0:27:57,0:56:37,1:20:22,1:44:02,2:09:14,2:33:01,2:56:26,3:15:03,3:34:03
Britt Claes,Atlas Pro,0:00:00,0:28:01,0:56:21,1:18:53,1:40:46,2:05:02,2:29:07,2:52:46,3:11:40,3:30:31
Fleur Smits,Atlas Pro,0:00:00,0:27:52,0:56:21,1:19:33,1:42:13,2:07:23,2:30:47,2:54:43,3:13:32,3:32:41
Greta Falk,Atlas Pro,0:00:00,0:27:52,0:56:20,1:20:16,1:44:04,2:09:15,2:33:01,2:56:27,3:15:03,3:34:04
Lotte Verhaegen,Atlas Pro,0:00:00,0:28:06,0:56:40,1:18:46,1:40:46,2:05:02,2:28:31,2:51:43,3:10:12,3:29:07
Léa Garnier,Atlas Pro,0:00:00,0:28:01,0:56:23,1:19:29,1:42:18,2:07:14,2:30:46,2:53:44,3:11:31,3:30:38
Daria Melnyk,Azzurra Corse,0:00:00,0:28:01,0:56:41,1:19:35,1:42:17,2:07:21,2:30:40,2:54:44,3:13:29,3:32:43
Imogen Reid,Azzurra Corse,0:00:00,0:27:48,0:56:27,1:19:28,1:42:17,2:07:20,2:30:40,2:53:44,3:11:31,3:30:31
Jade Rousseau,Azzurra Corse,0:00:00,0:27:49,0:56:23,1:20:22,1:43:10,2:07:14,2:30:40,2:54:41,3:13:39,3:32:42
Karlijn Post,Azzurra Corse,0:00:00,0:27:52,0:56:26,1:20:22,1:43:11,2:07:17,2:30:40,2:54:43,3:13:39,3:32:49
Vera Lindt,Azzurra Corse,0:00:00,0:27:52,0:56:43,1:20:16,1:43:09,2:07:16,2:30:48,2:54:49,3:13:29,3:32:43
Wren Calder,Azzurra Corse,0:00:00,0:28:02,0:56:42,1:19:27,1:42:13,2:07:17,2:30:40,2:54:45,3:13:33,3:32:44
Anouk Peeters,Duinrand,0:00:00,0:27:57,0:56:22,1:19:27,1:42:13,2:07:16,2:30:40,2:53:44,3:11:33,3:30:31
Cora Quinn,Duinrand,0:00:00,0:27:47,0:56:41,1:20:16,1:44:04,2:09:15,2:33:01,2:56:27,3:15:03,3:34:05
Erin Walsh,Duinrand,0:00:00,0:27:48,0:56:38,1:19:30,1:42:18,2:07:16,2:30:40,2:54:43,3:13:34,3:32:43
Nele Wouters,Duinrand,0:00:00,0:27:55,0:56:20,1:20:16,1:43:08,2:07:17,2:30:40,2:54:49,3:14:21,3:34:03
Pien Mulder,Duinrand,0:00:00,0:28:01,0:56:28,DNF,,,,,,
Selam Tesfay,Duinrand,0:00:00,0:27:48,0:56:42,1:20:16,1:44:02,2:09:14,2:33:01,2:56:29,3:15:03,3:34:03
Aiko Mori,Harbour Wheelers,0:00:00,0:27:56,0:56:20,1:18:46,1:40:47,2:04:58,2:29:07,2:52:45,3:11:37,3:30:38
Elsa Moreau,Harbour Wheelers,0:00:00,0:27:56,0:56:26,1:20:16,1:43:11,2:07:22,2:30:47,2:54:49,3:13:27,3:32:49
Marta Sousa,Harbour Wheelers,0:00:00,0:28:05,0:56:22,1:19:30,1:42:18,2:07:16,2:30:46,2:53:44,3:11:33,3:30:31
Maya Singh,Harbour Wheelers,0:00:00,0:27:49,0:56:21,1:20:22,1:43:17,2:07:16,2:30:40,2:54:43,3:13:39,3:32:47
Roos Dekker,Harbour Wheelers,0:00:00,0:27:57,0:56:42,1:20:16,1:44:02,2:09:15,2:33:01,2:56:28,3:15:03,3:34:03
Sanne Kuiper,Harbour Wheelers,0:00:00,0:28:05,0:56:20,1:18:53,1:40:47,2:05:56,2:30:39,2:53:49,3:11:33,3:30:38
Bianca Riva,Kestrel CC,0:00:00,0:27:58,0:56:42,1:20:22,1:43:18,2:07:14,2:30:39,2:54:42,3:13:34,3:32:43
Clara Voss,Kestrel CC,0:00:00,0:27:48,0:56:21,1:19:35,1:42:17,2:07:22,2:30:46,2:53:44,3:11:31,3:30:38
Eva Zupan,Kestrel CC,0:00:00,0:27:55,0:56:19,1:19:30,1:42:13,2:07:17,2:30:40,2:53:48,3:11:38,3:30:38
Giulia Conti,Kestrel CC,0:00:00,0:28:05,0:56:29,1:18:46,1:40:47,2:05:02,2:29:05,2:52:45,3:11:33,3:30:38
Hana Novak,Kestrel CC,0:00:00,0:27:52,0:56:23,1:18:46,1:40:47,2:05:02,2:29:07,2:52:51,3:11:30,3:30:32
Oona Laine,Kestrel CC,0:00:00,0:28:04,0:56:23,1:20:16,1:43:17,2:07:25,2:30:49,2:54:45,3:13:30,3:32:44
Elin Sandvik,Nordlys,0:00:00,0:27:52,0:56:23,1:18:46,1:40:51,2:04:58,2:28:32,2:51:43,3:10:12,3:29:28
Ida Nyholm,Nordlys,0:00:00,0:28:03,0:56:26,1:19:27,1:42:13,2:07:14,2:30:39,2:53:49,3:11:33,3:30:32
Manon Petit,Nordlys,0:00:00,0:28:05,0:56:24,1:20:15,1:44:04,2:09:15,2:33:01,2:56:28,3:15:03,3:34:03
Maren Solberg,Nordlys,0:00:00,0:26:52,0:54:12,1:17:36,1:40:10,2:04:58,2:29:05,2:52:46,3:11:31,3:30:31
Mila Jansen,Nordlys,0:00:00,0:27:52,0:56:23,1:19:33,1:42:13,2:07:23,2:30:40,2:53:49,3:11:38,3:30:31
Petra Kovač,Nordlys,0:00:00,0:28:06,0:56:31,1:19:33,1:42:13,2:07:16,2:30:39,,3:13:39,3:32:44
Alba Ferrer,Polder–Staal,0:00:00,0:26:53,0:54:12,1:17:35,1:40:11,2:05:02,2:29:15,2:52:52,3:11:39,3:30:38
Femke Bosman,Polder–Staal,0:00:00,0:28:05,0:56:20,1:18:47,1:40:51,2:04:58,2:29:15,2:52:50,3:11:38,3:30:38
Freja Holm,Polder–Staal,0:00:00,0:26:52,0:54:12,1:17:36,1:40:12,2:04:58,2:28:33,2:51:42,3:10:13,3:29:28
Irene Soler,Polder–Staal,0:00:00,0:27:52,0:56:20,1:20:22,1:43:11,2:07:14,2:30:40,2:54:49,3:13:38,3:32:43
Isla Munro,Polder–Staal,0:00:00,0:28:04,0:56:25,1:20:22,1:44:04,2:09:15,2:33:01,2:56:29,3:15:03,3:34:05
Signe Dahl,Polder–Staal,0:00:00,0:27:55,0:56:43,1:19:30,1:41:24,2:04:58,2:29:08,2:52:46,3:11:39,3:30:31
Ane Etxeberria,Rheinwind,0:00:00,0:28:01,0:56:26,1:19:30,1:42:13,2:07:14,2:30:40,2:54:49,3:13:28,3:32:48
Chiara Bellini,Rheinwind,0:00:00,0:26:52,0:54:12,1:17:36,1:40:11,2:04:58,2:28:32,2:51:42,3:10:11,3:29:28
Niamh Doyle,Rheinwind,0:00:00,0:28:04,0:56:42,1:18:46,1:40:46,2:04:58,2:29:15,2:52:09,3:10:11,3:29:29
Romy Keller,Rheinwind,0:00:00,0:27:53,0:56:42,1:18:53,1:40:47,2:04:58,2:28:32,2:51:42,3:10:11,3:29:28
Ruby Tane,Rheinwind,0:00:00,0:28:06,0:56:39,1:20:22,1:43:18,2:07:22,2:30:46,2:54:50,3:13:32,3:32:49
Thea Brandt,Rheinwind,0:00:00,0:28:05,0:56:39,1:20:16,1:43:08,2:07:25,2:30:45,2:54:40,3:13:28,3:32:48
Camila Duarte,Saltmarsh,0:00:00,0:27:53,0:56:30,1:20:15,1:44:03,2:09:14,2:33:01,2:56:27,3:15:03,3:34:03
Inès Marchand,Saltmarsh,0:00:00,0:27:54,0:55:13,1:17:35,1:40:10,2:05:02,2:29:15,2:52:52,3:11:29,3:30:31
Juno Park,Saltmarsh,0:00:00,0:27:49,0:56:39,1:20:16,1:43:17,2:07:17,2:30:39,2:54:49,3:13:38,3:32:42
Maud Lefèvre,Saltmarsh,0:00:00,0:27:51,0:56:22,1:18:53,1:40:47,2:04:58,2:29:06,2:52:44,3:11:38,3:30:31
Nora Egger,Saltmarsh,0:00:00,0:27:48,0:56:19,1:19:27,1:42:12,2:07:24,2:30:41,2:54:45,3:13:39,3:32:42
Paula Ríos,Saltmarsh,0:00:00,0:27:49,0:56:21,1:19:30,1:42:17,2:07:16,2:30:40,2:53:49,3:11:40,3:30:31
Elena Costa,Sierra Verde,0:00:00,0:28:01,0:56:42,1:20:16,1:44:04,DNF,,,,
Lina Haddad,Sierra Verde,0:00:00,0:27:53,0:56:25,1:19:28,1:42:12,2:07:16,2:30:46,2:54:49,3:13:31,3:32:42
Lucía Prado,Sierra Verde,0:00:00,0:27:49,0:56:23,1:18:45,,2:05:02,2:29:15,2:52:52,3:11:31,3:30:31
Merel Vink,Sierra Verde,0:00:00,0:27:49,0:56:41,1:19:33,1:42:13,2:07:17,2:30:46,2:54:45,3:13:27,3:32:48
Noor de Wit,Sierra Verde,0:00:00,0:26:53,0:54:11,1:17:36,1:40:10,2:04:58,2:29:08,2:52:45,3:11:31,3:30:31
Tereza Malá,Sierra Verde,0:00:00,0:27:52,0:56:29,1:20:16,1:44:02,2:09:15,2:33:01,2:56:27,,
Kasia Wrona,Tern Racing,0:00:00,0:28:04,0:56:23,1:18:53,1:40:52,2:04:58,2:28:34,2:51:43,3:10:11,3:29:28
Saar Willems,Tern Racing,0:00:00,0:28:06,0:56:29,1:20:22,1:43:10,2:07:15,2:30:40,2:54:44,3:13:39,3:32:43
Silke Arens,Tern Racing,0:00:00,0:27:47,0:56:21,1:20:16,1:44:04,DNF,,,,
Tess Okafor,Tern Racing,0:00:00,0:27:48,0:56:41,1:18:46,1:40:53,2:04:58,2:28:32,2:51:42,3:10:12,3:29:28
Yara Mendes,Tern Racing,0:00:00,0:28:06,0:56:21,1:18:46,1:40:47,2:04:58,2:29:09,2:52:46,3:11:32,3:30:32
Zoë Hartley,Tern Racing,0:00:00,0:27:52,0:56:20,1:18:53,1:40:51,2:05:02,2:29:09,2:52:45,3:11:31,3:30:31
Amara Diallo,Vélo Calais,0:00:00,0:27:52,0:56:20,1:19:29,1:42:13,2:07:16,2:30:40,2:53:44,3:11:31,3:30:31
Hedda Berg,Vélo Calais,0:00:00,0:27:57,0:56:28,1:20:16,1:44:04,2:09:15,2:33:01,2:56:28,3:15:04,3:34:03
Jolien Maes,Vélo Calais,0:00:00,0:27:53,0:56:41,1:19:35,1:42:13,2:07:15,2:30:46,2:53:44,3:11:32,3:30:38
Liv Aasen,Vélo Calais,0:00:00,0:27:50,0:56:41,1:20:16,1:43:11,2:07:22,2:30:39,2:54:43,3:13:32,3:32:49
Sofia Greco,Vélo Calais,0:00:00,0:27:48,0:56:26,1:19:34,1:42:17,2:07:16,2:30:49,2:54:45,3:13:27,3:32:43
Tuva Lind,Vélo Calais,0:00:00,0:27:56,0:56:39,1:19:29,1:42:13,2:07:20,2:30:40,2:53:44,3:11:29,3:30:31
