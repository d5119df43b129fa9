product,size
Cola,3
Sandwich,2
Gum,1
