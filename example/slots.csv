machine,slot,product,capacity,daily_sales,contents
Gym,A1,Cola,24,4,2
Gym,A2,Sandwich,8,2,1
Library,A1,Cola,24,1,1
Library,A2,Sandwich,8,0.5,2
Library,B1,Gum,10,0,4
