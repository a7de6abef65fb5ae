{"sheets":{"course":"Start,0,L\nFinish,5,L","waves":"A,9:00:00\nB,9:10:00","runners":"1,Ann,F,30,A\n2,Bea,F,31,B\n3,Cat,F,32,A\n4,Di,F,33,A\n5,Eve,F,34,A","reads":"L,1,9:25:00\nL,1,9:40:00\nL,2,9:00:10\nL,2,9:22:00\nL,2,9:38:00\nL,3,9:00:10\nL,3,9:25:00\nL,3,9:42:00\nL,4,9:00:05\nL,5,9:00:05\nL,5,9:31:05\n","swaps":"","clocks":"","backups":"4,9:30:05\n5,9:32:00"},"rulings":{"title":"Saltmarsh Marathon","settings":{"gap_seconds":20,"limits":{"fastest":150,"slowest":900},"basis":"chip","rounding":"up_to_second","age_bands":"ten_years","tolerance_seconds":5},"decisions":{"1":{"accepted":{"gun":32400000,"times":[[0,33900000],[1,34800000]],"doubts":[{"earlier_finish":33900000}]}},"2":{"accepted":{"gun":33000000,"times":[[0,33720000],[1,34680000]],"doubts":["doubtful_start"]}},"3":{"accepted":{"gun":32400000,"times":[[0,33900000],[1,34920000]],"doubts":[{"earlier_finish":33900000}]}},"4":{"accepted":{"gun":32400000,"times":[[0,32405000],[1,34205000]],"doubts":["backup_finish"]}},"5":{"accepted":{"gun":32400000,"times":[[0,32405000],[1,34265000]],"doubts":[{"backup_disagrees":34320000}]}}},"strikes":[]}}
