date,volume,issue,page,kind
1897-01-05,12,1,1,
1897-01-05,12,1,2,
1897-01-05,12,1,3,
1897-01-05,12,1,4,
1897-01-08,12,2,1,
1897-01-08,12,2,2,
1897-01-08,12,2,3,
1897-01-08,12,2,4,
1897-01-12,12,3,1,
1897-01-12,12,3,2,
1897-01-12,12,3,3,
1897-01-12,12,3,4,
1897-01-15,12,4,1,
1897-01-15,12,4,2,
1897-01-15,12,4,3,
1897-01-15,12,4,4,
1897-01-22,12,6,1,
1897-01-22,12,6,2,
1897-01-22,12,6,3,
1897-01-22,12,6,4,
1897-01-26,12,7,1,
1897-01-26,12,7,2,
1897-01-26,12,7,3,
1897-01-26,12,7,4,
1897-01-29,12,8,1,
1897-01-29,12,8,2,
1897-01-29,12,8,3,
1897-01-29,12,8,4,
1897-02-02,12,9,1,
1897-02-02,12,9,2,
1897-02-02,12,9,3,
1897-02-02,12,9,4,
1897-02-05,12,10,1,
1897-02-05,12,10,2,
1897-02-05,12,10,4,
1897-02-09,12,11,1,
1897-02-09,12,11,2,
1897-02-09,12,11,3,
1897-02-09,12,11,4,
1897-02-12,12,12,1,
1897-02-12,12,12,2,
1897-02-12,12,12,3,
1897-02-12,12,12,4,
1897-02-16,12,13,1,
1897-02-16,12,13,2,
1897-02-16,12,13,3,
1897-02-16,12,13,4,
1879-02-19,12,14,1,
1879-02-19,12,14,2,
1879-02-19,12,14,3,
1879-02-19,12,14,4,
1897-02-23,12,15,1,
1897-02-23,12,15,2,
1897-02-23,12,15,3,
1897-02-23,12,15,4,
1897-02-26,12,16,1,
1897-02-26,12,16,2,
1897-02-26,12,16,3,
1897-02-26,12,16,4,
1897-03-02,12,17,1,
1897-03-02,12,17,2,
1897-03-02,12,17,3,
1897-03-02,12,17,4,
1897-03-05,12,18,1,
1897-03-05,12,18,2,
1897-03-05,12,18,3,
1897-03-05,12,18,4,
1897-03-09,12,91,1,
1897-03-09,12,91,2,
1897-03-09,12,91,3,
1897-03-09,12,91,4,
1897-03-12,12,20,1,
1897-03-12,12,20,2,
1897-03-12,12,20,3,
1897-03-12,12,20,4,
1897-03-16,12,21,1,
1897-03-16,12,21,2,
1897-03-16,12,21,3,
1897-03-16,12,21,4,
1897-03-19,12,22,1,
1897-03-19,12,22,2,
1897-03-19,12,22,3,
1897-03-19,12,22,4,
1897-03-19,12,22,1,supplement
1897-03-19,12,22,2,supplement
1897-03-23,12,23,1,
1897-03-23,12,23,2,
1897-03-23,12,23,3,
1897-03-23,12,23,4,
1897-03-26,12,24,1,
1897-03-26,12,24,2,
1897-03-26,12,24,3,
1897-03-26,12,24,4,
1897-03-30,12,25,1,
1897-03-30,12,25,2,
1897-03-30,12,25,3,
1897-03-30,12,25,4,
1897-04-02,12,25,1,
1897-04-02,12,25,2,
1897-04-02,12,25,3,
1897-04-02,12,25,4,
1897-04-06,12,26,1,
1897-04-06,12,26,2,
1897-04-06,12,26,3,
1897-04-06,12,26,4,
1897-04-09,12,27,1,
1897-04-09,12,27,2,
1897-04-09,12,27,3,
1897-04-09,12,27,4,
1897-04-13,12,28,1,
1897-04-13,12,28,2,
1897-04-13,12,28,3,
1897-04-13,12,28,4,
1897-04-20,12,29,1,
1897-04-20,12,29,2,
1897-04-20,12,29,3,
1897-04-20,12,29,4,
1897-04-23,12,30,1,
1897-04-23,12,30,2,
1897-04-23,12,30,3,
1897-04-23,12,30,4,
1897-04-27,12,31,1,
1897-04-27,12,31,2,
1897-04-27,12,31,3,
1897-04-27,12,31,4,
1897-04-30,12,32,1,
1897-04-30,12,32,2,
1897-04-30,12,32,3,
1897-04-30,12,32,4,
