change,dealer,car,order,version,option,count
decline,Ashby,4,,,,
order,Ashby,,A-1,Sport,,
verify,,,C-5,,,
cancel,,,B-17,,,
limit,,,,,hybrid,2
amend,,,C-4,Base,,
