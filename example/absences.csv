berth,leaves,returns
P1,2027-07-01,2027-07-03
