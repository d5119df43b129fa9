machine,slot,product,capacity,daily_sales,contents
Pool,A1,Cola,24,4,2
Pool,A2,Cola,24,0,0
Pool,A3,Sandwich,8,0,0
Pool,B1,Gum,10,0,4
