date,product,quantity,user
2027-01-04,messages,9000,
2027-01-18,messages,15500,
2027-01-04,seats,1,ann
2027-01-05,seats,1,bob
2027-01-11,seats,1,ann
2027-01-26,seats,1,cy
2027-01-12,requests,3200,
2027-01-13,requests,2100,
