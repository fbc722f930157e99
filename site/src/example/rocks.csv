HoleID,From,To,Lith,Description
KGD042,0.00,2.60,ALV,Transported sand
KGD042,2.60,6.35,LAT,Pisolitic laterite
KGD042,6.35,11.20,SAP,Mottled clay
KGD042,11.20,12.10,CL,Washed away
KGD042,12.10,17.30,SAP,Saprock
KGD042,17.30,34.85,BAS,Pillow basalt
KGD042,23.42,26.18,QV,Laminated vein with visible gold
KGD042,34.60,47.90,DOL,Granophyric dolerite
KGD042,47.90,53.40,SHR,Sericite and pyrite
KGD042,53.40,54.05,CL,Broken ground
KGD042,54.05,59.72,QV,Brecciated lode
KGD042,59.72,66.10,SHR,Carbonate altered
KGD042,66.10,81.50,DOL,Fresh dolerite
KGD042,83.00,92.25,POR,Feldspar porphyry
KGD042,92.25,104.60,BSH,Graphitic shale
KGD042,104.60,120.40,BAS,Massive basalt
