handheld,name,leaves
1,Ann,2027-01-07T04:00:00Z
2,Bo,2027-01-07T04:10:00Z
3,Cy,2027-01-07T04:10:00Z
4,Dee,2027-01-07T04:30:00Z
5,Eli,2027-01-07T04:45:00Z
6,Fay,2027-01-07T05:00:00Z
