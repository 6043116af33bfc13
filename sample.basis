# A small library for trying the picker. Its numbers haven't been checked against the published
# tables, so use your group's own library for real calculations.

FUNCTIONS S=1 P=3 SP=4 D=5 F=7

BASIS cc-pVDZ
H S
     13.0100000     0.0196850     0.0000000
      1.9620000     0.1379770     0.0000000
      0.4446000     0.4781480     0.0000000
      0.1220000     0.5012400     1.0000000
H P
      0.7270000     1.0000000
C S
   6665.0000000     0.0006920    -0.0001460     0.0000000
   1000.0000000     0.0053290    -0.0011540     0.0000000
    228.0000000     0.0270770    -0.0057250     0.0000000
     64.7100000     0.1017180    -0.0233120     0.0000000
     21.0600000     0.2747400    -0.0639550     0.0000000
      7.4950000     0.4485640    -0.1499810     0.0000000
      2.7970000     0.2850740    -0.1272620     0.0000000
      0.5215000     0.0152040     0.5445290     0.0000000
      0.1596000    -0.0031910     0.5804960     1.0000000
C P
      9.4390000     0.0381090     0.0000000
      2.0020000     0.2094800     0.0000000
      0.5456000     0.5085570     0.0000000
      0.1517000     0.4688420     1.0000000
C D
      0.5500000     1.0000000
O S
  11720.0000000     0.0007100    -0.0001600     0.0000000
   1759.0000000     0.0054700    -0.0012630     0.0000000
    400.8000000     0.0278370    -0.0062670     0.0000000
    113.7000000     0.1048000    -0.0257160     0.0000000
     37.0300000     0.2830620    -0.0709240     0.0000000
     13.2700000     0.4487190    -0.1654110     0.0000000
      5.0250000     0.2709520    -0.1169550     0.0000000
      1.0130000     0.0154580     0.5573680     0.0000000
      0.3023000    -0.0025850     0.5727590     1.0000000
O P
     17.7000000     0.0430180     0.0000000
      3.8540000     0.2289130     0.0000000
      1.0460000     0.5087280     0.0000000
      0.2753000     0.4605310     1.0000000
O D
      1.1850000     1.0000000
END

BASIS 6-31G
H S
     18.7311370    0.03349460
      2.8253937    0.23472695
      0.6401217    0.81375733
H S
      0.1612778     1.0000000
C S
   3047.5249000     0.0018347
    457.3695100     0.0140373
    103.9486900     0.0688426
     29.2101550     0.2321844
      9.2866630     0.4679413
      3.1639270     0.3623120
C SP
      7.8682724    -0.1193324     0.0689991
      1.8812885    -0.1608542     0.3164240
      0.5442493     1.1434564     0.7443083
C SP
      0.1687144     1.0000000     1.0000000
N S
   4173.5110000     0.0018348
    627.4579000     0.0139950
    142.9021000     0.0685870
     40.2343300     0.2322410
     12.8202100     0.4690700
      4.3904370     0.3604550
N SP
     11.6263580    -0.1149610     0.0675800
      2.7162800    -0.1691180     0.3239070
      0.7722180     1.1458520     0.7408950
N SP
      0.2120313     1.0000000     1.0000000
O S
   5484.6717000     0.0018311
    825.2349500     0.0139501
    188.0469600     0.0684451
     52.9645000     0.2327143
     16.8975700     0.4701930
      5.7996353     0.3585209
O SP
     15.5396160    -0.1107775     0.0708743
      3.5999336    -0.1480263     0.3397528
      1.0137618     1.1307670     0.7271586
O SP
      0.2700058     1.0000000     1.0000000
END

BASIS 6-31G*
FUNCTIONS D=6  # This set uses Cartesian d shells.
H S
     18.7311370    0.03349460
      2.8253937    0.23472695
      0.6401217    0.81375733
H S
      0.1612778     1.0000000
C S
   3047.5249000     0.0018347
    457.3695100     0.0140373
    103.9486900     0.0688426
     29.2101550     0.2321844
      9.2866630     0.4679413
      3.1639270     0.3623120
C SP
      7.8682724    -0.1193324     0.0689991
      1.8812885    -0.1608542     0.3164240
      0.5442493     1.1434564     0.7443083
C SP
      0.1687144     1.0000000     1.0000000
C D
      0.8000000     1.0000000
N S
   4173.5110000     0.0018348
    627.4579000     0.0139950
    142.9021000     0.0685870
     40.2343300     0.2322410
     12.8202100     0.4690700
      4.3904370     0.3604550
N SP
     11.6263580    -0.1149610     0.0675800
      2.7162800    -0.1691180     0.3239070
      0.7722180     1.1458520     0.7408950
N SP
      0.2120313     1.0000000     1.0000000
N D
      0.8000000     1.0000000
O S
   5484.6717000     0.0018311
    825.2349500     0.0139501
    188.0469600     0.0684451
     52.9645000     0.2327143
     16.8975700     0.4701930
      5.7996353     0.3585209
O SP
     15.5396160    -0.1107775     0.0708743
      3.5999336    -0.1480263     0.3397528
      1.0137618     1.1307670     0.7271586
O SP
      0.2700058     1.0000000     1.0000000
O D
      0.8000000     1.0000000
END

BASIS STO-3G
H S
     3.42525091    0.15432897
     0.62391373    0.53532814
     0.16885540    0.44463454
C S
     71.6168370    0.15432897
     13.0450960    0.53532814
      3.5305122    0.44463454
C SP
      2.9412494   -0.09996723    0.15591627
      0.6834831    0.39951283    0.60768372
      0.2222899    0.70011547    0.39195739
N S
     99.1061690    0.15432897
     18.0523120    0.53532814
      4.8856602    0.44463454
N SP
      3.7804559   -0.09996723    0.15591627
      0.8784966    0.39951283    0.60768372
      0.2857144    0.70011547    0.39195739
O S
    130.7093200    0.15432897
     23.8088610    0.53532814
      6.4436083    0.44463454
O SP
      5.0331513   -0.09996723    0.15591627
      1.1695961    0.39951283    0.60768372
      0.3803890    0.70011547    0.39195739
S S
    533.1257359    0.15432897
     97.1095183    0.53532814
     26.2816254    0.44463454
S SP
     33.3297517   -0.09996723    0.15591627
      7.7451175    0.39951283    0.60768372
      2.5189526    0.70011547    0.39195739
S SP
      2.0291943   -0.21962037    0.01058760
      0.5661401    0.22559543    0.59516701
      0.2215834    0.90039843    0.46200101
END
