car,dealer
4,Ashby
