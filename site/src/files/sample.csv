Machine,School,Room,Board,Graphics,Panel,Memory,BIOS,Mark
ATA-01,Atatürk Primary,1-A,Ege B1,Intel HD 4000,Full HD,4 GB,1.4,
ATA-02,Atatürk Primary,1-B,Ege B1,Intel HD 4000,Full HD,4 GB,1.4,
ATA-03,Atatürk Primary,1-C,Toros T2,Intel HD 4000,Full HD,4 GB,1.12,
ATA-04,Atatürk Primary,1-D,Toros T2,Intel HD 4000,Full HD,4 GB,1.12,
ATA-05,Atatürk Primary,1-E,Toros T2,Intel HD 4000,Full HD,4 GB,1.12,
ATA-06,Atatürk Primary,1-F,Toros T2,Radeon R5,4K,4 GB,1.4,
ATA-07,Atatürk Primary,1-G,Toros T2,Radeon R5,4K,4 GB,1.4,
ATA-08,Atatürk Primary,2-A,Toros T2,Intel UHD 620,4K,8 GB,1.9,
ATA-09,Atatürk Primary,2-B,Toros T2,Intel UHD 620,4K,8 GB,1.9,
ATA-10,Atatürk Primary,2-C,Ege B1,Intel HD 4000,Full HD,4 GB,1.9,
ATA-11,Atatürk Primary,2-D,Ege B1,Intel HD 4000,Full HD,4 GB,1.9,
ATA-12,Atatürk Primary,2-E,Ege B1,Intel HD 4000,4K,4 GB,1.9,needs the fix
ATA-13,Atatürk Primary,2-F,Ege B1,Intel HD 4000,4K,4 GB,1.9,
ATA-14,Atatürk Primary,2-G,Ege B1,Intel HD 4000,4K,4 GB,1.9,
ATA-15,Atatürk Primary,3-A,Toros T2,Radeon R5,4K,4 GB,1.7,
ATA-16,Atatürk Primary,3-B,Toros T2,Radeon R5,4K,4 GB,1.7,
ATA-17,Atatürk Primary,3-C,Toros T2,Radeon R5,4K,4 GB,1.7,
ATA-18,Atatürk Primary,3-D,Toros T2,Intel UHD 620,4K,8 GB,2.1,
ATA-19,Atatürk Primary,3-E,Toros T2,Intel UHD 620,4K,8 GB,2.1,
ATA-20,Atatürk Primary,3-F,Toros T2,Intel UHD 620,4K,8 GB,2.1,
ATA-21,Atatürk Primary,3-G,Toros T2,Intel UHD 620,4K,8 GB,2.1,
ATA-22,Atatürk Primary,4-A,Toros T2,Intel HD 4000,4K,4 GB,1.9,
ATA-23,Atatürk Primary,4-B,Toros T2,Intel HD 4000,4K,4 GB,1.9,
ATA-24,Atatürk Primary,4-C,Toros T2,Intel UHD 620,Full HD,8 GB,1.12,works without it
ATA-25,Atatürk Primary,4-D,Toros T2,Intel HD 4000,Full HD,4 GB,1.4,
ATA-26,Atatürk Primary,4-E,Toros T2,Intel HD 4000,Full HD,4 GB,1.9,
CUM-01,Cumhuriyet Middle,5-A,Toros T2,Intel HD 4000,4K,4 GB,1.4,
CUM-02,Cumhuriyet Middle,5-B,Toros T2,Intel HD 4000,4K,4 GB,1.4,
CUM-03,Cumhuriyet Middle,5-C,Toros T2,Intel UHD 620,Full HD,8 GB,1.7,
CUM-04,Cumhuriyet Middle,5-D,Toros T2,Intel HD 4000,Full HD,4 GB,1.9,
CUM-05,Cumhuriyet Middle,5-E,Toros T2,Intel HD 4000,Full HD,4 GB,1.9,
CUM-06,Cumhuriyet Middle,5-F,Toros T2,Intel HD 4000,Full HD,4 GB,1.12,
CUM-07,Cumhuriyet Middle,5-G,Toros T2,Intel HD 4000,Full HD,4 GB,1.9,
CUM-08,Cumhuriyet Middle,5-H,Toros T2,Intel UHD 620,4K,8 GB,1.12,
CUM-09,Cumhuriyet Middle,6-A,Toros T2,Intel UHD 620,4K,8 GB,1.12,
CUM-10,Cumhuriyet Middle,6-B,Toros T2,Intel UHD 620,4K,8 GB,1.12,
CUM-11,Cumhuriyet Middle,6-C,Ege B1,Intel HD 4000,Full HD,4 GB,1.12,
CUM-12,Cumhuriyet Middle,6-D,Ege B1,Intel HD 4000,Full HD,4 GB,1.12,
CUM-13,Cumhuriyet Middle,6-E,Fırat F3,Intel UHD 620,4K,16 GB,1.7,
CUM-14,Cumhuriyet Middle,6-F,Fırat F3,Intel UHD 620,4K,16 GB,2.1,
CUM-15,Cumhuriyet Middle,6-G,Fırat F3,Intel UHD 620,4K,16 GB,2.1,
CUM-16,Cumhuriyet Middle,6-H,Toros T2,Intel UHD 620,4K,8 GB,1.7,
CUM-17,Cumhuriyet Middle,7-A,Toros T2,Intel UHD 620,4K,8 GB,1.7,
CUM-18,Cumhuriyet Middle,7-B,Toros T2,Radeon R5,Full HD,4 GB,1.7,
CUM-19,Cumhuriyet Middle,7-C,Toros T2,Radeon R5,Full HD,4 GB,1.7,
CUM-20,Cumhuriyet Middle,7-D,Toros T2,Radeon R5,Full HD,4 GB,1.7,
CUM-21,Cumhuriyet Middle,7-E,Toros T2,Radeon R5,Full HD,4 GB,1.7,
CUM-22,Cumhuriyet Middle,7-F,Fırat F3,Intel UHD 620,4K,8 GB,1.7,
CUM-23,Cumhuriyet Middle,7-G,Fırat F3,Intel UHD 620,4K,8 GB,1.7,
CUM-24,Cumhuriyet Middle,7-H,Toros T2,Intel UHD 620,4K,8 GB,1.9,
CUM-25,Cumhuriyet Middle,8-A,Fırat F3,Radeon Vega 8,4K,8 GB,1.7,
CUM-26,Cumhuriyet Middle,8-B,Fırat F3,Radeon Vega 8,4K,8 GB,1.7,
CUM-27,Cumhuriyet Middle,8-C,Toros T2,Intel HD 4000,Full HD,4 GB,1.7,
CUM-28,Cumhuriyet Middle,8-D,Toros T2,Intel HD 4000,4K,4 GB,1.9,
CUM-29,Cumhuriyet Middle,8-E,Toros T2,Intel HD 4000,4K,4 GB,1.9,
CUM-30,Cumhuriyet Middle,8-F,Toros T2,Intel HD 4000,4K,4 GB,1.9,
FAT-01,Fatih High,9-A,Fırat F3,Intel UHD 620,4K,16 GB,1.7,
FAT-02,Fatih High,9-B,Ege B1,Radeon R5,Full HD,8 GB,1.9,
FAT-03,Fatih High,9-C,Toros T2,Intel HD 4000,4K,4 GB,1.9,
FAT-04,Fatih High,9-D,Toros T2,Intel HD 4000,4K,4 GB,1.9,
FAT-05,Fatih High,9-E,Toros T2,Intel UHD 620,Full HD,8 GB,1.12,
FAT-06,Fatih High,9-F,Toros T2,Intel UHD 620,Full HD,8 GB,1.12,
FAT-07,Fatih High,9-G,Toros T2,Intel UHD 620,Full HD,8 GB,2.1,
FAT-08,Fatih High,9-H,Toros T2,Intel UHD 620,Full HD,8 GB,2.1,
FAT-09,Fatih High,10-A,Toros T2,Intel UHD 620,Full HD,8 GB,2.1,
FAT-10,Fatih High,10-B,Fırat F3,Intel UHD 620,4K,16 GB,1.7,
FAT-11,Fatih High,10-C,Fırat F3,Intel UHD 620,4K,16 GB,1.7,
FAT-12,Fatih High,10-D,Fırat F3,Intel UHD 620,4K,16 GB,1.7,
FAT-13,Fatih High,10-E,Toros T2,Radeon R5,4K,4 GB,1.7,
FAT-14,Fatih High,10-F,Toros T2,Radeon R5,4K,4 GB,1.7,
FAT-15,Fatih High,10-G,Ege B1,Radeon R5,4K,4 GB,1.4,
FAT-16,Fatih High,10-H,Toros T2,Radeon R5,4K,4 GB,1.4,
FAT-17,Fatih High,11-A,Toros T2,Radeon R5,Full HD,4 GB,1.9,
FAT-18,Fatih High,11-B,Toros T2,Radeon R5,Full HD,4 GB,1.9,
FAT-19,Fatih High,11-C,Ege B1,Radeon R5,4K,8 GB,1.9,
FAT-20,Fatih High,11-D,Ege B1,Radeon R5,4K,8 GB,1.9,
FAT-21,Fatih High,11-E,Ege B1,Radeon R5,4K,8 GB,1.9,
FAT-22,Fatih High,11-F,Ege B1,Radeon R5,4K,8 GB,1.4,
FAT-23,Fatih High,11-G,Ege B1,Radeon R5,4K,8 GB,1.4,works without it
FAT-24,Fatih High,11-H,Ege B1,Radeon R5,4K,4 GB,1.4,
FAT-25,Fatih High,12-A,Fırat F3,Intel UHD 620,4K,16 GB,1.7,
FAT-26,Fatih High,12-B,Toros T2,Intel UHD 620,4K,8 GB,1.9,
FAT-27,Fatih High,12-C,Toros T2,Intel UHD 620,4K,8 GB,1.9,
FAT-28,Fatih High,12-D,Ege B1,Radeon R5,4K,4 GB,1.4,
FAT-29,Fatih High,12-E,Ege B1,Radeon R5,4K,4 GB,1.4,
FAT-30,Fatih High,12-F,Ege B1,Radeon R5,4K,4 GB,1.4,
FAT-31,Fatih High,12-G,Toros T2,Intel UHD 620,Full HD,8 GB,1.9,
FAT-32,Fatih High,12-H,Toros T2,Intel UHD 620,Full HD,8 GB,1.9,
MEV-01,Mevlana Primary,1-A,Toros T2,Intel HD 4000,4K,4 GB,2.1,needs the fix
MEV-02,Mevlana Primary,1-B,Toros T2,Intel HD 4000,4K,4 GB,2.1,
MEV-03,Mevlana Primary,1-C,Toros T2,Radeon R5,Full HD,4 GB,1.7,needs the fix
MEV-04,Mevlana Primary,1-D,Toros T2,Radeon R5,Full HD,4 GB,1.7,needs the fix
MEV-05,Mevlana Primary,1-E,Toros T2,Radeon R5,Full HD,4 GB,1.7,
MEV-06,Mevlana Primary,2-A,Ege B1,Radeon R5,4K,8 GB,1.9,
MEV-07,Mevlana Primary,2-B,Ege B1,Radeon R5,4K,8 GB,1.9,
MEV-08,Mevlana Primary,2-C,Ege B1,Radeon R5,4K,8 GB,1.9,
MEV-09,Mevlana Primary,2-D,Ege B1,Radeon R5,Full HD,8 GB,1.9,
MEV-10,Mevlana Primary,2-E,Toros T2,Radeon R5,4K,4 GB,1.4,
MEV-11,Mevlana Primary,3-A,Toros T2,Intel HD 4000,4K,4 GB,1.4,
MEV-12,Mevlana Primary,3-B,Toros T2,Intel HD 4000,4K,4 GB,1.4,
MEV-13,Mevlana Primary,3-C,Toros T2,Intel HD 4000,4K,4 GB,1.4,
MEV-14,Mevlana Primary,3-D,Ege B1,Radeon R5,4K,4 GB,1.9,
MEV-15,Mevlana Primary,3-E,Ege B1,Radeon R5,4K,4 GB,1.9,
MEV-16,Mevlana Primary,4-A,Ege B1,Intel HD 4000,Full HD,4 GB,1.12,
MEV-17,Mevlana Primary,4-B,Ege B1,Intel HD 4000,Full HD,4 GB,1.12,
MEV-18,Mevlana Primary,4-C,Toros T2,Intel HD 4000,Full HD,4 GB,1.4,
MEV-19,Mevlana Primary,4-D,Toros T2,Intel HD 4000,Full HD,4 GB,1.4,
MEV-20,Mevlana Primary,4-E,Toros T2,Intel HD 4000,Full HD,4 GB,1.4,
SEH-01,Şehitler Middle,5-A,Toros T2,Radeon R5,4K,4 GB,1.9,
SEH-02,Şehitler Middle,5-B,Toros T2,Radeon R5,4K,4 GB,1.9,
SEH-03,Şehitler Middle,5-C,Toros T2,Radeon R5,4K,4 GB,1.9,needs the fix
SEH-04,Şehitler Middle,5-D,Toros T2,Intel HD 4000,4K,4 GB,1.12,
SEH-05,Şehitler Middle,5-E,Toros T2,Intel HD 4000,4K,4 GB,1.12,needs the fix
SEH-06,Şehitler Middle,5-F,Toros T2,Intel UHD 620,Full HD,8 GB,2.1,
SEH-07,Şehitler Middle,6-A,Toros T2,Intel UHD 620,Full HD,8 GB,2.1,
SEH-08,Şehitler Middle,6-B,Toros T2,Intel UHD 620,Full HD,8 GB,2.1,
SEH-09,Şehitler Middle,6-C,Toros T2,Intel UHD 620,Full HD,8 GB,2.1,
SEH-10,Şehitler Middle,6-D,Toros T2,Intel UHD 620,4K,8 GB,1.9,
SEH-11,Şehitler Middle,6-E,Toros T2,Intel UHD 620,4K,8 GB,1.9,
SEH-12,Şehitler Middle,6-F,Ege B1,Radeon R5,4K,8 GB,1.4,
SEH-13,Şehitler Middle,7-A,Ege B1,Radeon R5,4K,8 GB,1.4,
SEH-14,Şehitler Middle,7-B,Toros T2,Intel UHD 620,4K,8 GB,2.1,
SEH-15,Şehitler Middle,7-C,Toros T2,Intel UHD 620,Full HD,8 GB,1.12,
SEH-16,Şehitler Middle,7-D,Toros T2,Intel UHD 620,Full HD,8 GB,1.7,
SEH-17,Şehitler Middle,7-E,Toros T2,Radeon R5,4K,4 GB,1.9,
SEH-18,Şehitler Middle,7-F,Toros T2,Radeon R5,4K,4 GB,1.9,
SEH-19,Şehitler Middle,8-A,Toros T2,Radeon R5,4K,4 GB,1.7,
SEH-20,Şehitler Middle,8-B,Toros T2,Radeon R5,4K,4 GB,1.7,
SEH-21,Şehitler Middle,8-C,Toros T2,Radeon R5,4K,4 GB,1.7,
SEH-22,Şehitler Middle,8-D,Ege B1,Radeon R5,4K,4 GB,1.9,
SEH-23,Şehitler Middle,8-E,Ege B1,Radeon R5,4K,4 GB,1.9,
SEH-24,Şehitler Middle,8-F,Toros T2,Intel UHD 620,Full HD,8 GB,1.9,
YUN-01,Yunus Emre High,9-A,Ege B1,Radeon R5,Full HD,8 GB,1.4,
YUN-02,Yunus Emre High,9-B,Ege B1,Radeon R5,Full HD,8 GB,1.4,works without it
YUN-03,Yunus Emre High,9-C,Ege B1,Radeon R5,4K,8 GB,1.9,
YUN-04,Yunus Emre High,9-D,Ege B1,Radeon R5,4K,8 GB,1.9,
YUN-05,Yunus Emre High,9-E,Toros T2,Intel UHD 620,4K,8 GB,1.12,works without it
YUN-06,Yunus Emre High,9-F,Toros T2,Intel UHD 620,4K,8 GB,1.12,works without it
YUN-07,Yunus Emre High,9-G,Ege B1,Intel HD 4000,Full HD,4 GB,1.9,
YUN-08,Yunus Emre High,10-A,Ege B1,Intel HD 4000,Full HD,4 GB,1.9,
YUN-09,Yunus Emre High,10-B,Ege B1,Intel HD 4000,Full HD,4 GB,1.9,
YUN-10,Yunus Emre High,10-C,Ege B1,Intel HD 4000,Full HD,4 GB,1.9,
YUN-11,Yunus Emre High,10-D,Ege B1,Intel HD 4000,Full HD,4 GB,1.9,
YUN-12,Yunus Emre High,10-E,Fırat F3,Intel UHD 620,4K,8 GB,2.1,works without it
YUN-13,Yunus Emre High,10-F,Ege B1,Intel HD 4000,4K,4 GB,1.4,
YUN-14,Yunus Emre High,10-G,Ege B1,Intel HD 4000,4K,4 GB,1.4,
YUN-15,Yunus Emre High,11-A,Ege B1,Intel HD 4000,4K,4 GB,1.4,
YUN-16,Yunus Emre High,11-B,Toros T2,Intel UHD 620,Full HD,8 GB,1.12,works without it
YUN-17,Yunus Emre High,11-C,Toros T2,Intel UHD 620,Full HD,8 GB,1.12,
YUN-18,Yunus Emre High,11-D,Ege B1,Intel HD 4000,Full HD,4 GB,1.9,
YUN-19,Yunus Emre High,11-E,Ege B1,Intel HD 4000,Full HD,4 GB,1.9,works without it
YUN-20,Yunus Emre High,11-F,Ege B1,Radeon R5,4K,8 GB,1.4,
YUN-21,Yunus Emre High,11-G,Ege B1,Radeon R5,4K,8 GB,1.4,
YUN-22,Yunus Emre High,12-A,Ege B1,Radeon R5,Full HD,4 GB,1.9,
YUN-23,Yunus Emre High,12-B,Ege B1,Radeon R5,Full HD,4 GB,1.9,
YUN-24,Yunus Emre High,12-C,Fırat F3,Intel UHD 620,4K,8 GB,2.1,
YUN-25,Yunus Emre High,12-D,Fırat F3,Intel UHD 620,4K,8 GB,2.1,works without it
YUN-26,Yunus Emre High,12-E,Fırat F3,Intel UHD 620,4K,8 GB,2.1,
YUN-27,Yunus Emre High,12-F,Toros T2,Intel UHD 620,4K,8 GB,1.12,
YUN-28,Yunus Emre High,12-G,Toros T2,Intel UHD 620,4K,8 GB,1.12,
