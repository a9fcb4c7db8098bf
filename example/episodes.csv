episode,date
101,2027-02-01
102,2027-02-08
103,2027-02-15
104,2027-02-22
105,2027-03-01
106,2027-03-08
