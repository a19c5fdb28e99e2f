booking,boat,arrives,departs,length,beam,draft
101,Tern,2027-07-01,2027-07-05,9,3.1,1.5
102,Petrel,2027-07-01,2027-07-03,13.5,4.2,2.1
103,Skua,2027-07-02,2027-07-05,11.5,3.8,1.9
104,Puffin,2027-07-02,2027-07-04,8,2.8,1.2
105,Albatross,2027-07-03,2027-07-04,17,5,2.6
106,Leviathan,2027-07-03,2027-07-05,24,5.5,2.8
