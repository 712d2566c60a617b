# size  live requests
8       5200
24      9100
40      3300
48      7600
72      1900
96      850
136     2400
200     610
264     420
520     330
1032    95
3000    60
