Number,Surname,Street,City,ZIP,Residents
1024,Okafor,7 Birch Ln,Dayton,45402,2
1042,Alvarez,24 Elm St,Dayton,45402,4
2210,Lindqvist,310 Canal Rd,Xenia,45385,1
2231,Lindquist,18 Mill St,Xenia,45385,3
3307,Nguyen,95 Orchard Ave,Troy,45373,5
