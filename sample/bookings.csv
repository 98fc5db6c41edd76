id,reading,deposit,booked_on,due_on,check_in
B1,はっとり きょうこ,30000,2027-01-04,2027-01-11,2027-02-05
B2,かぶしきがいしゃ さくらしょうじ,20000,2027-01-04,2027-01-11,2027-02-06
B3,㈱サクラショージ,25000,2027-01-04,2027-01-11,2027-02-06
B4,おおの けん,20000,2027-01-05,2027-01-12,2027-02-07
B5,すずき あい,10000,2027-01-05,2027-01-12,2027-02-08
B6,スズキ アイ,10000,2027-01-06,2027-01-13,2027-02-20
B7,やまざき まい,15000,2027-01-06,2027-01-13,2027-02-21
