{"sheets":{"course":"Start,0,S\nOut,2,B\nTurn,5,T\nBack,8,B\nFinish,10,F","waves":"Early,9:00:00\nLate,9:10:00","runners":"1,Ada,F,34,Early\n2,Bo,M,41,Late\n3,Cy,M,47,Early\n4,Dee,F,36,Early\n5,Eli,M,22,Early\n6,Fay,F,58,Early\n7,Gus,M,30,Late\n8,Hana,F,39,Late","reads":"F,1,8:40:00\nS,1,9:00:28\nS,1,9:00:30\nB,1,9:09:30\nT,1,9:20:30\nB,1,9:33:30\nF,1,9:40:30.2\nF,1,9:40:31\nF,1,9:50:00\nS,2,9:10:10\nB,2,9:19:10\nT,N2,9:30:10\nB,N2,9:43:10\nF,N2,9:50:10.9\nS,3,9:00:05\nB,3,9:09:05\nT,3,9:20:05\nB,3,9:32:05\nF,3,9:39:05\nS,4,9:01:00\nB,4,9:10:00\nB,4,9:36:00\nF,4,9:45:00\nS,5,9:00:00\nB,5,9:09:00\nT,5,9:11:00\nB,5,9:27:00\nF,5,9:35:00\nS,6,9:00:00\nB,6,9:11:00\nT,6,9:25:00\nB,6,9:41:00\nS,8,9:11:00\nB,8,9:22:00\nT,8,9:36:00\nB,8,9:52:00\nF,8,10:01:00\nT,DOG,9:15:00","swaps":"2,N2,9:25:00","clocks":"B,8:01:00,8:00:00"},"rulings":{"title":"Saltmarsh Marathon","settings":{"gap_seconds":20,"limits":{"fastest":150,"slowest":900},"basis":"chip","rounding":"up_to_second","age_bands":"ten_years"},"decisions":{"4":{"accepted":{"gun":32400000,"times":[[0,32460000],[1,32940000],[3,34500000],[4,35100000]],"doubts":[{"missed":2}]}},"5":"disqualified"},"strikes":[{"mat":"F","chip":"1","shown":34830200}]}}
