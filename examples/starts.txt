2027-01-06 09:15
2027-01-06 13:30
2027-03-25 16:00
2027-12-24 10:00
