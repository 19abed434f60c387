id,survey,kind,from,to,diameter_mm,width_mm,depth_mm
K1,canals,canal,C1,C2,,3000,1500
K2,canals,siphon,C2,C3,1800,,
K3,canals,canal,C3,C4,,3000,1500
K4,canals,canal,C4,C5,,3000,1500
K5,canals,canal,C5,WELL,,3000,1500
PUMP,canals,pump,WELL,BASIN,,,
SLUICE,canals,gate,BASIN,SEA,,2000,1500
HP1,harbor,pipe,H1,C1,450,,
HP2,harbor,pipe,H2,C3,450,,
HP3,harbor,pipe,H3,C5,450,,
MP1,market,pipe,M2,M1,600,,
MP2,market,pipe,M2,M3,600,,
MP3,market,pipe,M3,C2,60,,
MP4,market,pipe,M4,M5,300,,
MP5,market,pipe,M5,C4,300,,
MP6,market,pipe,M6,M7,300,,
