시료: NMOS-7
Stop = 2 V
Vd (V),Vg (V),Id (mA)
0,1,0.000
1,1,0.520
2,1,0.710
1,1,0.535
0,1,0.002
Vd (V),Vg (V),Id (uA)
0,2,1.0
1,2,930.0
2,2,1000.0 C
1,2,945.5
0,2,2.5

시료: NMOS-8
Stop = 2 V
Vd,Id
0 V,12 pA
500 mV,1.25 uA
1 V,2.40 uA
