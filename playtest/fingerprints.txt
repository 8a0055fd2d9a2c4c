1 to 50: a4d0c9a020596e82
51 to 100: bb5ac3e480c54e4c
101 to 150: dd9d1b3d816bc864
151 to 200: 2af20db2634a5d1a
201 to 250: ff6e70fbee340bb0
251 to 300: 236f0598b8b4b125
301 to 350: 633cb77826ba7643
351 to 400: a9ca378e94b6747a
401 to 450: cf8644d2b6740b7e
451 to 500: f06716018245d64b
501 to 550: 7d85bea0f278c0fa
551 to 600: 4d8bd391121ccfaf
601 to 650: 53536644fffe407e
651 to 700: 41926133d45659bc
701 to 750: a6a33dcea4b3c23a
751 to 800: 937fc006acdcd802
801 to 850: 1c3e587f9ce586d6
851 to 900: 1bdf333c083e3589
901 to 950: 9b77082dad57b145
951 to 1000: fdfe3cf90485d301
1001 to 1050: 7e6448544bd762bf
1051 to 1100: 00783dcb29d8b6d9
1101 to 1150: 84c176bf1251ada7
1151 to 1200: 822ae9da7e2dab34
1201 to 1250: 733e44087be00418
1251 to 1300: 6373c9da64033aef
1301 to 1350: 6dedf8e122746bca
1351 to 1400: 59265d517b036022
1401 to 1450: 652c249c34651a92
1451 to 1500: a32d1f57f94a8012
1501 to 1550: a184dcf1894d4530
1551 to 1600: 6adc148a8ba949c8
1601 to 1650: b6d4f0f6b9e229bd
1651 to 1700: 85702e0c92d6bf72
1701 to 1750: 055d0bc6b6006f13
1751 to 1800: db49bdded689a5e7
1801 to 1850: 23f5e28e4832bbf8
1851 to 1900: d4935fc07e49cc5a
1901 to 1950: 8707022695cd6bf1
1951 to 2000: f004fbb7d04290b0
2001 to 2050: 74619e181b801f55
2051 to 2100: 088dda3ec316c14e
2101 to 2150: be9a01c3b3ba662f
2151 to 2200: 925b6ede7dab70c1
2201 to 2250: 4a662b50e9b037be
2251 to 2300: 1e1ceca1fc8e81d7
2301 to 2350: 2f2b9a2e0c1c5d0f
2351 to 2400: 1da19c65adf1aa74
2401 to 2450: 65834f04d4aed248
2451 to 2500: 257dff38c88f3a77
2501 to 2550: 50353ea71b317198
2551 to 2600: 38a3608238b5073c
2601 to 2650: 803e2588cac7a849
2651 to 2700: 13656a9e35ce5feb
2701 to 2750: 94f21e224b668faf
2751 to 2800: 9dcb7105398e3cac
2801 to 2850: bcb541b87abd8cfd
2851 to 2900: eac262f7309f7f42
2901 to 2950: 26df1231d2b93dec
2951 to 3000: 981f2f08203b2610
3001 to 3050: ad3915b051f05886
3051 to 3100: 413b26af1b59dd88
3101 to 3150: c8c03033eba239ae
3151 to 3200: 1b9055324b08b696
3201 to 3250: 1c1fbf06f7f826df
3251 to 3300: 75c5d32ec9d6f6f3
3301 to 3350: 82098d23f1cb56df
3351 to 3400: 4ec59e24cc711f87
3401 to 3450: b63bad42267d5de2
3451 to 3500: 875ca5b81adad057
3501 to 3550: c17e23f5899281ad
3551 to 3600: 23ebcbe8cc5f1a59
3601 to 3650: b8112a282a24c30c
3651 to 3700: 13a7502447f612ed
3701 to 3750: e7bde5806669b6fe
3751 to 3800: b29e760dd4086366
3801 to 3850: bf049c5afb5037eb
3851 to 3900: 3dc0888d3cc345c5
3901 to 3950: 342aeb728fd50527
3951 to 4000: 3e7d7f78e2e313f4
4001 to 4050: a1182990c1015d25
4051 to 4100: cb816a0917f361d1
4101 to 4150: 8b4e58a2acc1695e
4151 to 4200: 2bab51191d206f7b
4201 to 4250: 2c990772eb8083f8
4251 to 4300: 4ea0577a206fd29c
4301 to 4350: 8a0b3fdbfd39e088
4351 to 4400: 4dbe934d72f0be48
4401 to 4450: 52ccddaf164ff65d
4451 to 4500: 80492ef9d56e2127
4501 to 4550: 73598c60e84820ef
4551 to 4600: 06667687e2a772ba
4601 to 4650: 627acd5dea7a89ae
4651 to 4700: fd7d1fff01e30792
4701 to 4750: 2e882888584087ae
4751 to 4800: 6656facdbad4fc83
4801 to 4850: 4935f7c89f978883
4851 to 4900: 5a73ac723ba297dc
4901 to 4950: 887940220c643c5e
4951 to 5000: 420891e74a37e3f9
5001 to 5050: 6e2dfd8a6f2feb14
5051 to 5100: 5c2a53a93d7d175c
5101 to 5150: 33f27bf09f6ace77
5151 to 5200: 113780afbeb3a633
5201 to 5250: f74a6449698a1655
5251 to 5300: 1f85cc2bea742abe
5301 to 5350: 50fd3df453b8fd84
5351 to 5400: 706479b55b54d67f
5401 to 5450: cdd1d7cb8d7822ea
5451 to 5500: 0528de03e1c241da
5501 to 5550: cfd9182c16ed15b0
5551 to 5600: fb88e1ca078c1369
5601 to 5650: 57fedbe3541089ea
5651 to 5700: 394c6cd1405853a5
5701 to 5750: 65bc4362fd1b3903
5751 to 5800: 99275b9d66663b91
5801 to 5850: b5f67af8385f4476
5851 to 5900: 165d79cd92b2bbf1
5901 to 5950: 9e49335c6bf99b53
5951 to 6000: 4e26c91a1b18b717
6001 to 6050: 39a71d761bd75730
6051 to 6100: e2b85ba3792ccd11
6101 to 6150: a8ec77c8c6ce5489
6151 to 6200: 2d6843f7eb51fb55
6201 to 6250: b6c439bf17eb5a3d
6251 to 6300: a2e26e3fb3b575c5
6301 to 6350: c5df4265852f095f
6351 to 6400: be954a09c753da16
6401 to 6450: 3a05bbc591c5ca69
6451 to 6500: c29f23bc01d5e64e
6501 to 6550: 1bf61abaf9d95813
6551 to 6600: 0225d9ace8d83f0e
6601 to 6650: d6ed1a94c1259e2c
6651 to 6700: 18bb02fe926b72b1
6701 to 6750: 5e7c7aa006237c36
6751 to 6800: 8da91b930648bc0b
6801 to 6850: 70c03a08a574e050
6851 to 6900: a5b51d07015fb5ff
6901 to 6950: 09bff383f5c1aa63
6951 to 7000: 9d65f6a6c210bc25
7001 to 7050: 0d3802ac928f4806
7051 to 7100: df01472dc1589db5
7101 to 7150: a5cfccfab62188a5
7151 to 7200: e8937e2793e91296
7201 to 7250: 23176150d0f2c712
7251 to 7300: 052fc49ce75eb40a
7301 to 7350: 0164698e4aaa7617
7351 to 7400: 8f7cc6d3aebd8a42
7401 to 7450: 1cc9f5784941b7b0
7451 to 7500: bd8e409ea109787b
7501 to 7550: 193b03c682cf8134
7551 to 7600: 286cb4b9cdb5fefb
7601 to 7650: 23eb4ceaf0ed9831
7651 to 7700: 248f25456b2f6ef1
7701 to 7750: 54a690f668f05ddb
7751 to 7800: 3b85a7bed7dc4cfb
7801 to 7850: 41bad56b8fb1b0d1
7851 to 7900: 304b40cf29673a89
7901 to 7950: 9733e57417f02aac
7951 to 8000: 774df150e99d59fd
8001 to 8050: 2d92aa3e7497fee6
8051 to 8100: bc6faf212ca74e5a
8101 to 8150: d476d222146d66d3
8151 to 8200: 87748917e408a803
8201 to 8250: 3a17469865457dbd
8251 to 8300: 3fa0423bdb341344
8301 to 8350: 6fcc9a6572b872a2
8351 to 8400: 79b3c82fd3d90e00
8401 to 8450: 809d83b198c3c38e
8451 to 8500: 1513276eaa6e3a4e
8501 to 8550: 8c4c184ffab9276c
8551 to 8600: 01987200bc211e03
8601 to 8650: bdce6323cdc691a0
8651 to 8700: b996db03c8424208
8701 to 8750: 30e506aa207747a8
8751 to 8800: e1b3892762738fe2
8801 to 8850: df72bf95e5d943b6
8851 to 8900: ceab0817438b4897
8901 to 8950: fde7233eeb5dbd55
8951 to 9000: 9618b4f0da51de01
9001 to 9050: 1814601503711344
9051 to 9100: f68bffdd804e015a
9101 to 9150: 43481b8054bde391
9151 to 9200: 76aaf7c5dc91c825
9201 to 9250: f2c728171e74d4fb
9251 to 9300: ed94f79159dcacd1
9301 to 9350: a1c743b2e31176ad
9351 to 9400: be02b510f469e9df
9401 to 9450: 10747bad3dc31081
9451 to 9500: 9615b3eaa31d9530
9501 to 9550: 3e730ee96e49389c
9551 to 9600: 2f84c53a7949cb7e
9601 to 9650: 4dbe75861a25384c
9651 to 9700: df8a59fa3dfa8b21
9701 to 9750: e964c42591cdc155
9751 to 9800: 6fd2d3747416b50e
9801 to 9850: 001641fdb845e1f5
9851 to 9900: edad1874115a65d4
9901 to 9950: 87c073c59026cc5b
9951 to 9999: 410b68d8b75cae60
