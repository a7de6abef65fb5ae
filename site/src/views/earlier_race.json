{"sheets":{"course":"Start,0,S\nHalf,21.1,H\n35K,35,B\n42K,42,C\nFinish,42.195,F","waves":"All,9:00:00","runners":"1,Ann,F,30\n2,Bea,F,31\n3,Cat,F,32\n4,Di,F,33\n","reads":"S,1,9:01:00\nH,1,10:45:00\nB,1,11:55:00\nF,1,12:31:00\nC,1,12:37:00\nS,2,9:01:00\nH,2,9:30:00\nC,2,12:44:00\nF,2,12:50:00\nF,2,12:20:00\nS,3,9:01:00\nH,3,10:50:00\nB,3,12:05:00\nC,3,12:44:00\nF,3,12:45:00\nS,4,9:01:00\nH,4,10:45:00\nB,4,11:55:00\nF,4,12:31:00\nC,4,12:37:00\nF,4,12:39:00\n","swaps":"","clocks":""},"rulings":{"title":"Saltmarsh Marathon","settings":{"gap_seconds":20,"limits":{"fastest":150,"slowest":900},"basis":"chip","rounding":"up_to_second","age_bands":"ten_years"},"decisions":{"2":{"accepted":{"gun":32400000,"times":[[0,32460000],[1,34200000],[3,45840000],[4,46200000]],"doubts":[{"missed":2},{"too_fast":{"from":0,"to":1,"meters":21100,"span":1740000}},{"too_slow":{"from":3,"to":4,"meters":195,"span":360000}},{"earlier_finish":44400000}]}},"4":{"accepted":{"gun":32400000,"times":[[0,32460000],[1,38700000],[2,42900000],[3,45420000],[4,45540000]],"doubts":[{"earlier_finish":45060000}]}},"1":{"accepted":{"gun":32400000,"times":[[0,32460000],[1,38700000],[2,42900000],[4,45060000]],"doubts":[{"missed":3}]}},"3":"disqualified"},"strikes":[]}}
