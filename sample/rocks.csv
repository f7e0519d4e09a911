hole,from,to,rock
DH-01,0.00,8.40,Overburden
DH-01,8.40,27.15,Leached cap
DH-01,27.15,46.60,Breccia
DH-01,46.60,71.30,Andesite
DH-01,71.30,104.85,Porphyry
DH-01,104.85,107.20,Dike
DH-01,107.20,131.50,Porphyry
DH-01,131.50,137.90,Fault gouge
DH-01,137.90,163.40,Porphyry
DH-01,163.40,186.70,Andesite
DH-01,186.70,198.25,Skarn
DH-01,198.25,211.60,Marble
DH-01,211.60,215.10,Skarn
DH-01,215.10,240.00,Marble
DH-02,0.00,5.70,Overburden
DH-02,5.70,41.20,Andesite
DH-02,41.20,58.45,Breccia
DH-02,58.45,93.80,Porphyry
DH-02,93.80,101.30,Dike
DH-02,101.30,120.00,Porphyry
