date,payer,amount,action,bookings,note
2027-01-07,ｽｽﾞｷ ｱｲ,10000,apply,B5,she rang to say which stay
2027-01-06,ｶ)ｻｸﾗｼﾖｳｼﾞ,45000,apply,B2 + B3,their office confirmed it
2027-01-07,ﾔﾏｻｷ ﾏｲ,15000,aside,,refunded
