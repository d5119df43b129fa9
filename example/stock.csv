product,quantity,expires
Cola,22,2027-09-01
Sandwich,10,2027-01-08
Sandwich,5,2027-01-12
Gum,50,2028-01-01
