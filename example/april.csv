date,inflow,tributary,farm_order
2027-04-01,18,4,0
2027-04-02,17,4,16
2027-04-03,19,5,16
2027-04-04,24,6,16
2027-04-05,95,30,0
2027-04-06,240,85,0
2027-04-07,285,110,0
2027-04-08,190,70,0
2027-04-09,110,38,0
2027-04-10,66,20,0
2027-04-11,44,12,0
2027-04-12,33,8,0
2027-04-13,27,6,0
2027-04-14,23,5,0
2027-04-15,21,5,60
2027-04-16,20,4,60
2027-04-17,19,4,30
2027-04-18,18,4,0
2027-04-19,18,4,0
2027-04-20,17,4,0
