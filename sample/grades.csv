hole,from,to,cu
DH-01,10.00,12.00,0.036
DH-01,12.00,14.00,0.044
DH-01,14.00,16.00,0.041
DH-01,16.00,18.00,0.024
DH-01,18.00,20.00,0.025
DH-01,20.00,22.00,0.031
DH-01,22.00,24.00,0.030
DH-01,24.00,26.00,0.043
DH-01,26.00,28.00,0.830
DH-01,28.00,30.00,1.194
DH-01,30.00,32.00,0.832
DH-01,32.00,34.00,0.974
DH-01,34.00,36.00,1.700
DH-01,36.00,38.00,1.544
DH-01,38.00,40.00,1.096
DH-01,40.00,42.00,1.793
DH-01,42.00,44.00,1.164
DH-01,44.00,46.00,1.444
DH-01,46.00,48.00,1.051
DH-01,48.00,50.00,0.157
DH-01,50.00,52.00,0.247
DH-01,52.00,54.00,0.264
DH-01,54.00,56.00,0.182
DH-01,56.00,58.00,
DH-01,58.00,60.00,
DH-01,60.00,62.00,0.300
DH-01,62.00,64.00,0.289
DH-01,64.00,66.00,0.239
DH-01,66.00,68.00,0.211
DH-01,68.00,70.00,0.284
DH-01,70.00,72.00,0.313
DH-01,72.00,74.00,0.375
DH-01,74.00,76.00,0.501
DH-01,76.00,78.00,0.469
DH-01,78.00,80.00,0.384
DH-01,80.00,82.00,0.403
DH-01,82.00,84.00,0.788
DH-01,84.00,86.00,0.500
DH-01,86.00,88.00,0.311
DH-01,88.00,90.00,0.488
DH-01,90.00,92.00,0.462
DH-01,92.00,94.00,0.664
DH-01,94.00,96.00,0.382
DH-01,96.00,98.00,0.523
DH-01,98.00,100.00,0.634
DH-01,100.00,102.00,0.689
DH-01,102.00,104.00,0.560
DH-01,104.00,106.00,0.144
DH-01,106.00,108.00,0.294
DH-01,108.00,110.00,0.773
DH-01,110.00,112.00,0.596
DH-01,112.00,114.00,0.917
DH-01,114.00,116.00,0.686
DH-01,116.00,118.00,0.779
DH-01,118.00,120.00,0.819
DH-01,120.00,122.00,0.753
DH-01,122.00,124.00,1.061
DH-01,124.00,126.00,0.866
DH-01,126.00,128.00,0.872
DH-01,128.00,130.00,1.782
DH-01,130.00,132.00,1.407
DH-01,132.00,134.00,0.323
DH-01,134.00,136.00,
DH-01,136.00,138.00,0.380
DH-01,138.00,140.00,1.400
DH-01,140.00,142.00,0.508
DH-01,142.00,144.00,0.643
DH-01,144.00,146.00,0.483
DH-01,146.00,148.00,0.449
DH-01,148.00,150.00,1.117
DH-01,150.00,152.00,1.050
DH-01,152.00,154.00,0.570
DH-01,154.00,156.00,0.564
DH-01,156.00,158.00,1.416
DH-01,158.00,160.00,1.014
DH-01,160.00,162.00,1.079
DH-01,162.00,164.00,0.741
DH-01,164.00,166.00,0.155
DH-01,166.00,168.00,0.389
DH-01,168.00,170.00,0.088
DH-01,170.00,172.00,0.291
DH-01,172.00,174.00,0.195
DH-01,174.00,176.00,0.207
DH-01,176.00,178.00,0.314
DH-01,178.00,180.00,0.187
DH-01,180.00,182.00,0.316
DH-01,182.00,184.00,0.205
DH-01,184.00,186.00,0.175
DH-01,186.00,188.00,1.222
DH-01,188.00,190.00,1.802
DH-01,190.00,192.00,3.438
DH-01,192.00,194.00,1.216
DH-01,194.00,196.00,2.104
DH-01,196.00,198.00,2.129
DH-01,198.00,200.00,0.271
DH-01,200.00,202.00,0.056
DH-01,202.00,204.00,0.107
DH-01,204.00,206.00,0.065
DH-01,206.00,208.00,0.093
DH-01,208.00,210.00,0.048
DH-01,210.00,212.00,0.266
DH-01,212.00,214.00,1.778
DH-01,214.00,216.00,0.781
DH-01,216.00,218.00,0.076
DH-01,218.00,220.00,0.057
DH-01,220.00,222.00,0.051
DH-01,222.00,224.00,0.047
DH-01,224.00,226.00,0.040
DH-01,226.00,228.00,0.125
DH-01,228.00,230.00,0.070
DH-01,230.00,232.00,0.091
DH-01,232.00,234.00,0.062
DH-01,234.00,236.00,0.034
DH-01,236.00,238.00,0.036
DH-01,238.00,240.00,0.025
DH-02,6.00,8.00,0.143
DH-02,8.00,10.00,0.156
DH-02,10.00,12.00,0.167
DH-02,12.00,14.00,0.099
DH-02,14.00,16.00,0.160
DH-02,16.00,18.00,0.161
DH-02,18.00,20.00,0.160
DH-02,20.00,22.00,0.139
DH-02,22.00,24.00,0.173
DH-02,24.00,26.00,0.176
DH-02,26.00,28.00,0.242
DH-02,28.00,30.00,0.085
DH-02,30.00,32.00,0.115
DH-02,32.00,34.00,0.384
DH-02,34.00,36.00,0.104
DH-02,36.00,38.00,0.253
DH-02,38.00,40.00,0.197
DH-02,40.00,42.00,0.560
DH-02,42.00,44.00,0.650
DH-02,44.00,46.00,1.368
DH-02,46.00,48.00,0.703
DH-02,48.00,50.00,0.855
DH-02,50.00,52.00,1.928
DH-02,52.00,54.00,1.334
DH-02,54.00,56.00,0.780
DH-02,56.00,58.00,0.628
DH-02,58.00,60.00,0.431
DH-02,60.00,62.00,0.605
DH-02,62.00,64.00,0.523
DH-02,64.00,66.00,0.499
DH-02,66.00,68.00,0.481
DH-02,68.00,70.00,0.442
DH-02,70.00,72.00,0.739
DH-02,72.00,74.00,0.898
DH-02,74.00,76.00,0.382
DH-02,76.00,78.00,0.380
DH-02,78.00,80.00,0.399
DH-02,80.00,82.00,0.422
DH-02,82.00,84.00,0.837
DH-02,84.00,86.00,0.425
DH-02,86.00,88.00,0.226
DH-02,88.00,90.00,0.326
DH-02,90.00,92.00,0.438
DH-02,92.00,94.00,0.887
DH-02,94.00,96.00,0.012
DH-02,96.00,98.00,0.019
DH-02,98.00,100.00,0.012
DH-02,100.00,102.00,0.209
DH-02,102.00,104.00,0.413
DH-02,104.00,106.00,0.359
DH-02,106.00,108.00,0.529
DH-02,108.00,110.00,0.332
DH-02,110.00,112.00,0.347
DH-02,112.00,114.00,0.198
DH-02,114.00,116.00,0.463
DH-02,116.00,118.00,0.310
DH-02,118.00,120.00,0.487
