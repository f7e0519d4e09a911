hole,from,to,recovered
DH-01,0.00,3.05,1.21
DH-01,3.05,6.10,1.48
DH-01,6.10,9.15,1.00
DH-01,9.15,12.20,1.85
DH-01,12.20,15.25,2.40
DH-01,15.25,18.30,1.93
DH-01,18.30,21.35,2.22
DH-01,21.35,24.40,2.67
DH-01,24.40,27.45,2.46
DH-01,27.45,30.50,2.88
DH-01,30.50,33.55,2.92
DH-01,33.55,36.60,2.50
DH-01,36.60,39.65,2.60
DH-01,39.65,42.70,2.62
DH-01,42.70,45.75,2.73
DH-01,45.75,48.80,3.05
DH-01,48.80,51.85,2.84
DH-01,51.85,54.90,3.05
DH-01,54.90,57.95,3.05
DH-01,57.95,61.00,3.05
DH-01,61.00,64.05,3.05
DH-01,64.05,67.10,3.05
DH-01,67.10,70.15,3.05
DH-01,70.15,73.20,3.05
DH-01,73.20,76.25,3.05
DH-01,76.25,79.30,3.05
DH-01,79.30,82.35,3.05
DH-01,82.35,85.40,3.05
DH-01,85.40,88.45,2.97
DH-01,88.45,91.50,2.97
DH-01,91.50,94.55,3.05
DH-01,94.55,97.60,2.90
DH-01,97.60,100.65,3.05
DH-01,100.65,103.70,3.05
DH-01,103.70,106.75,3.05
DH-01,106.75,109.80,3.05
DH-01,109.80,112.85,3.05
DH-01,112.85,115.90,2.83
DH-01,115.90,118.95,3.05
DH-01,118.95,122.00,3.05
DH-01,122.00,125.05,3.00
DH-01,125.05,128.10,3.05
DH-01,128.10,131.15,3.05
DH-01,131.15,134.20,0.39
DH-01,134.20,137.25,0.00
DH-01,137.25,140.30,3.05
DH-01,140.30,143.35,3.05
DH-01,143.35,146.40,2.99
DH-01,146.40,149.45,3.05
DH-01,149.45,152.50,3.05
DH-01,152.50,155.55,3.05
DH-01,155.55,158.60,2.97
DH-01,158.60,161.65,2.76
DH-01,161.65,164.70,3.05
DH-01,164.70,167.75,3.05
DH-01,167.75,170.80,3.05
DH-01,170.80,173.85,3.05
DH-01,173.85,176.90,3.02
DH-01,176.90,179.95,3.05
DH-01,179.95,183.00,2.95
DH-01,183.00,186.05,3.05
DH-01,186.05,189.10,3.05
DH-01,189.10,192.15,3.05
DH-01,192.15,195.20,2.75
DH-01,195.20,198.25,3.05
DH-01,198.25,201.30,3.01
DH-01,201.30,204.35,3.05
DH-01,204.35,207.40,3.05
DH-01,207.40,210.45,2.92
DH-01,210.45,213.50,3.05
DH-01,213.50,216.55,3.05
DH-01,216.55,219.60,3.05
DH-01,219.60,222.65,3.05
DH-01,222.65,225.70,3.05
DH-01,225.70,228.75,3.05
DH-01,228.75,231.80,3.05
DH-01,231.80,234.85,3.05
DH-01,234.85,237.90,3.05
DH-01,237.90,240.00,2.10
DH-02,0.00,3.05,0.69
DH-02,3.05,6.10,0.89
DH-02,6.10,9.15,3.05
DH-02,9.15,12.20,3.05
DH-02,12.20,15.25,3.05
DH-02,15.25,18.30,3.05
DH-02,18.30,21.35,3.05
DH-02,21.35,24.40,3.01
DH-02,24.40,27.45,3.05
DH-02,27.45,30.50,3.05
DH-02,30.50,33.55,3.05
DH-02,33.55,36.60,3.05
DH-02,36.60,39.65,2.99
DH-02,39.65,42.70,2.78
DH-02,42.70,45.75,2.77
DH-02,45.75,48.80,2.78
DH-02,48.80,51.85,2.69
DH-02,51.85,54.90,2.69
DH-02,54.90,57.95,2.67
DH-02,57.95,61.00,3.05
DH-02,61.00,64.05,3.05
DH-02,64.05,67.10,3.05
DH-02,67.10,70.15,3.05
DH-02,70.15,73.20,2.79
DH-02,73.20,76.25,3.05
DH-02,76.25,79.30,3.05
DH-02,79.30,82.35,3.05
DH-02,82.35,85.40,3.05
DH-02,85.40,88.45,3.05
DH-02,88.45,91.50,3.05
DH-02,91.50,94.55,3.05
DH-02,94.55,97.60,3.05
DH-02,97.60,100.65,3.05
DH-02,100.65,103.70,3.05
DH-02,103.70,106.75,3.05
DH-02,106.75,109.80,3.05
DH-02,109.80,112.85,3.05
DH-02,112.85,115.90,2.81
DH-02,115.90,118.95,2.86
DH-02,118.95,120.00,1.05
