id,survey,kind,bottom_m
C1,canals,junction,-1.000
C2,canals,junction,-1.100
C3,canals,junction,-1.200
C4,canals,junction,-1.300
C5,canals,junction,-1.400
WELL,canals,junction,-1.500
BASIN,canals,junction,1.200
SEA,canals,outlet,0.800
H1,harbor,junction,1.450
H2,harbor,junction,1.300
H3,harbor,junction,1.100
C1,harbor,junction,0.860
C3,harbor,junction,0.650
C5,harbor,junction,0.435
M1,market,junction,0.900
M2,market,junction,0.600
M3,market,junction,0.200
M4,market,junction,-0.300
M5,market,junction,-0.180
M6,market,junction,0.700
M7,market,junction,0.500
C2,market,junction,-1.095
C4,market,junction,-1.310
