date,inflow
2027-04-01,4
2027-04-02,25
2027-04-03,70
2027-04-04,90
