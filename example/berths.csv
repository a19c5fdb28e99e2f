berth,length,beam,draft,holder
V1,10,3.5,1.8,
V2,14,4.5,2.4,
P1,12,4,2,Ada Okafor
P2,18,5.5,3,Ben Lund
