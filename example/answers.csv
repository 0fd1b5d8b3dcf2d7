volunteer,session,trial,symbol,color
v01,spring,1,O,#021610
v01,spring,2,R,#ff911a
v01,spring,3,C,#d81d0f
v01,spring,4,A,#db132c
v01,spring,5,1,#de110d
v01,spring,6,X,#813098
v01,spring,7,A,#da3721
v01,spring,8,R,#ff8c04
v01,spring,9,B,#1b46d8
v01,spring,10,X,#770f9b
v01,spring,11,O,#051c00
v01,spring,12,O,#040012
v01,spring,13,0,#2a9c30
v01,spring,14,A,#de140a
v01,spring,15,1,#f51817
v01,spring,16,E,#ff8b08
v01,spring,17,C,#db1b1c
v01,spring,18,B,#2147db
v01,spring,19,R,#ff970d
v01,spring,20,E,#fc7f0e
v01,spring,21,0,#2d9238
v01,spring,22,B,#173de6
v01,spring,23,Y,#ffd922
v01,spring,24,Y,#ffec26
v01,spring,25,X,#7824a5
v01,spring,26,Y,#fbe223
v01,spring,27,1,#c80e14
v01,spring,28,0,#129427
v01,spring,29,E,#ff940e
v01,spring,30,C,#cb1c0f
v01,autumn,1,B,#2c42dc
v01,autumn,2,X,#8805a7
v01,autumn,3,R,#f68d15
v01,autumn,4,Y,#ffea11
v01,autumn,5,O,#070014
v01,autumn,6,O,#260119
v01,autumn,7,Y,#ffe119
v01,autumn,8,E,#ff9e16
v01,autumn,9,0,#069d2d
v01,autumn,10,1,#e70c16
v01,autumn,11,0,#149536
v01,autumn,12,B,#0c49e9
v01,autumn,13,1,#d1251d
v01,autumn,14,A,#ed1500
v01,autumn,15,X,#8a17aa
v01,autumn,16,E,#ff811b
v01,autumn,17,A,#df0f1d
v01,autumn,18,Y,#f9f525
v01,autumn,19,R,#f89719
v01,autumn,20,O,#0b240c
v01,autumn,21,C,#d8261c
v01,autumn,22,C,#dc0c24
v01,autumn,23,X,#8e3997
v01,autumn,24,B,#245def
v01,autumn,25,0,#1c9432
v01,autumn,26,A,#dc2c36
v01,autumn,27,R,#ff8f00
v01,autumn,28,E,#ff8100
v01,autumn,29,1,#c71d21
v01,autumn,30,C,#ed2d1c
v02,spring,1,B,#1543d3
v02,spring,2,1,#1ca12d
v02,spring,3,E,#f789c0
v02,spring,4,R,#319231
v02,spring,5,R,#208824
v02,spring,6,C,#ffde1e
v02,spring,7,X,#dd0e0d
v02,spring,8,Y,#f7fb18
v02,spring,9,R,#318e31
v02,spring,10,Y,#ffff17
v02,spring,11,A,#e51d15
v02,spring,12,C,#fceb22
v02,spring,13,A,#d8081e
v02,spring,14,C,#f6e80e
v02,spring,15,X,#ef2b21
v02,spring,16,E,#fd97c0
v02,spring,17,1,#00a335
v02,spring,18,1,#189438
v02,spring,19,X,#dd1f12
v02,spring,20,0,#fffffa
v02,spring,21,O,#1ca12a
v02,spring,22,B,#2b42e1
v02,spring,23,B,#3144e6
v02,spring,24,O,#1da035
v02,spring,25,E,#ff83cb
v02,spring,26,Y,#fffc13
v02,spring,27,0,#f8feff
v02,spring,28,A,#da1814
v02,spring,29,0,#fffef4
v02,spring,30,O,#20ae2c
v03,spring,1,A,#83a4e6
v03,spring,2,E,#7989e9
v03,spring,3,R,#3ee4da
v03,spring,4,X,#ef44c0
v03,spring,5,C,#72723b
v03,spring,6,E,#1b3541
v03,spring,7,B,#a887ae
v03,spring,8,A,#d1a4c0
v03,spring,9,1,#a66d58
v03,spring,10,O,#6ea330
v03,spring,11,C,#a81100
v03,spring,12,A,#7eb86c
v03,spring,13,B,#8bc083
v03,spring,14,O,#d5a942
v03,spring,15,0,#e3838b
v03,spring,16,0,#64a149
v03,spring,17,Y,#f86664
v03,spring,18,1,#81b62b
v03,spring,19,X,#4ecade
v03,spring,20,R,#b00fd7
v03,spring,21,Y,#37161c
v03,spring,22,0,#fb8139
v03,spring,23,R,#3ac4da
v03,spring,24,E,#57bb7d
v03,spring,25,Y,#32d90d
v03,spring,26,C,#d510bb
v03,spring,27,X,#e1c60a
v03,spring,28,B,#b4ebf4
v03,spring,29,O,#ba9588
v03,spring,30,1,#a2cf62
v04,spring,1,E,#e91d14
v04,spring,2,A,#da1a14
v04,spring,3,O,#ff8601
v04,spring,4,B,#db1428
v04,spring,5,X,#ff9ac7
v04,spring,6,C,#f5fa12
v04,spring,7,1,#f081c1
v04,spring,8,0,#ebf5ff
v04,spring,9,R,#2b56de
v04,spring,10,E,#d40a20
v04,spring,11,C,#e2ea1e
v04,spring,12,Y,#ecec1c
v04,spring,13,E,#d90712
v04,spring,14,0,#ddf5f4
v04,spring,15,O,#ff9014
v04,spring,16,A,#de161a
v04,spring,17,A,#ee1b19
v04,spring,18,0,#fff4f9
v04,spring,19,R,#333cec
v04,spring,20,R,#2546d5
v04,spring,21,O,#ff780c
v04,spring,22,B,#f31b29
v04,spring,23,X,#ea91d8
v04,spring,24,C,#ffea21
v04,spring,25,Y,#f5e616
v04,spring,26,1,#f982b5
v04,spring,27,1,#fb88b6
v04,spring,28,B,#e21e18
v04,spring,29,X,#ff98c1
v04,spring,30,Y,#f1d922
v04,autumn,1,Y,#6e5010
v04,autumn,2,Y,#824d20
v04,autumn,3,C,#194fcc
v04,autumn,4,A,#1c0d0e
v04,autumn,5,R,#e01123
v04,autumn,6,E,#ff8f07
v04,autumn,7,A,#1c0411
v04,autumn,8,R,#da281e
v04,autumn,9,1,#080718
v04,autumn,10,Y,#7b3e2a
v04,autumn,11,E,#ff811c
v04,autumn,12,R,#e40726
v04,autumn,13,E,#f88a20
v04,autumn,14,B,#2a933a
v04,autumn,15,1,#1a1d00
v04,autumn,16,1,#0e060a
v04,autumn,17,A,#04110b
v04,autumn,18,B,#309a29
v04,autumn,19,B,#1fad2f
v04,autumn,20,0,#fa8907
v04,autumn,21,X,#0a46d6
v04,autumn,22,O,#793d29
v04,autumn,23,O,#714c19
v04,autumn,24,0,#ff8307
v04,autumn,25,C,#1055e2
v04,autumn,26,X,#204dd9
v04,autumn,27,X,#1e3edf
v04,autumn,28,C,#3038e1
v04,autumn,29,0,#f49900
v04,autumn,30,O,#794915
v05,spring,1,0,#130a07
v05,spring,2,Y,#0b0c0a
v05,spring,3,X,#08170d
v05,spring,4,X,#100c0c
v05,spring,5,R,#00080b
v05,spring,6,1,#100e09
v05,spring,7,R,#060b11
v05,spring,8,Y,#0d0b0b
v05,spring,9,0,#10160b
v05,spring,10,B,#0a0d11
v05,spring,11,1,#081009
v05,spring,12,A,#040910
v05,spring,13,C,#100c0d
v05,spring,14,B,#0a090c
v05,spring,15,E,#0c0908
v05,spring,16,A,#0d0e0a
v05,spring,17,O,#070711
v05,spring,18,1,#090d0b
v05,spring,19,O,#03060d
v05,spring,20,B,#0c0809
v05,spring,21,E,#0b0905
v05,spring,22,Y,#0e0b0e
v05,spring,23,E,#0f0d0f
v05,spring,24,O,#13060b
v05,spring,25,X,#091314
v05,spring,26,C,#000a0d
v05,spring,27,C,#0e0d03
v05,spring,28,A,#110409
v05,spring,29,R,#061209
v05,spring,30,0,#141310
v06,spring,1,E,#269a2e
v06,spring,2,B,#3940db
v06,spring,3,A,#df1019
v06,spring,4,A,#e21a01
v06,spring,5,C,#6b3221
v06,spring,6,B,#1f2be5
v06,spring,7,C,#874319
v06,spring,8,B,#2a2de2
v06,spring,9,E,#26b231
v06,spring,10,E,#0aa223
v06,spring,11,C,#784f0d
v06,spring,12,A,#f01f1c
v07,spring,1,A,#e42119
v07,spring,2,X,none
v07,spring,3,R,#121702
v07,spring,4,X,none
v07,spring,5,A,#dc2326
v07,spring,6,Y,#f9ed32
v07,spring,7,E,#ce0023
v07,spring,8,Y,#fff40b
v07,spring,9,1,#ff8a08
v07,spring,10,0,#ff9725
v07,spring,11,B,#0839d2
v07,spring,12,A,#f1111c
v07,spring,13,C,#ff7216
v07,spring,14,1,#ff8605
v07,spring,15,B,#1a4ae3
v07,spring,16,0,#ff7f01
v07,spring,17,B,#1e48d9
v07,spring,18,O,#8c4a22
v07,spring,19,O,#835915
v07,spring,20,Y,#f9f425
v07,spring,21,R,#000712
v07,spring,22,O,#81420e
v07,spring,23,C,#fd9513
v07,spring,24,R,#090308
v07,spring,25,E,#ce2423
v07,spring,26,E,#e11f2a
v07,spring,27,X,none
v07,spring,28,C,#ff8d13
v07,spring,29,1,#f89100
v07,spring,30,0,#ff840b
v08,spring,1,Y,#fcff25
v08,spring,2,A,#e7222a
v08,spring,3,E,#ff8f03
v08,spring,4,X,#97159d
v08,spring,5,0,#eaf3ff
v08,spring,6,B,#094ce4
v08,spring,7,1,#7720ad
v08,spring,8,E,#f79303
v08,spring,9,O,#f8fff9
v08,spring,10,R,#ecfbe9
v08,spring,11,O,#eaffe7
v08,spring,12,Y,#f7ed17
v08,spring,13,B,#264ad5
v08,spring,14,Y,#f8e82f
v08,spring,15,A,#f31229
v08,spring,16,0,#ffffff
v08,spring,17,A,#d71a17
v08,spring,18,C,#ff92c1
v08,spring,19,B,#1956f2
v08,spring,20,O,#f3fffd
v08,spring,21,1,#77229d
v08,spring,22,X,#8f16a5
v08,spring,23,R,#ffe6e8
v08,spring,24,C,#f78ecf
v08,spring,25,E,#fc7f02
v08,spring,26,C,#ff97c7
v08,spring,27,0,#fff2f1
v08,spring,28,X,#822ca7
v08,spring,29,R,#f0f8f5
v08,spring,30,1,#990d98
v09,spring,1,C,#100d0c
v09,spring,2,1,#8427a0
v09,spring,3,E,#ff7fbc
v09,spring,4,X,#ff9bbd
v09,spring,5,Y,#f9fff5
v09,spring,6,R,#214ad3
v09,spring,7,A,#d01b0e
v09,spring,8,R,#1e48d8
v09,spring,9,B,#133dee
v09,spring,10,X,#e795c2
v09,spring,11,Y,#f0fbf6
v09,spring,12,0,#edf6f8
v09,spring,13,O,#8b23a3
v09,spring,14,0,#dff0fd
v09,spring,15,E,#ff82bb
v09,spring,16,C,#000010
v09,spring,17,A,#e9181c
v09,spring,18,A,#f00d19
v09,spring,19,B,#1d50d2
v09,spring,20,0,#e6fcf0
v09,spring,21,X,#ff92c8
v09,spring,22,1,#9125a5
v09,spring,23,B,#0d50d3
v09,spring,24,E,#fe9ab1
v09,spring,25,1,#8f1aa4
v09,spring,26,R,#0c30e6
v09,spring,27,Y,#fffff9
v09,spring,28,O,#8935b6
v09,spring,29,C,#060120
v09,spring,30,O,#832ab2
v09,spring,30,O,#832ab2
v10,spring,1,B,#1553e7
v10,spring,2,R,#001b16
v10,spring,3,Y,#eaa0cc
v10,spring,4,O,#94381f
v10,spring,5,0,#23a234
v10,spring,6,X,#ed090b
v10,spring,7,Y,#f086bc
v10,spring,8,B,#2249e1
v10,spring,9,O,#764123
v10,spring,10,A,#e91a15
v10,spring,11,Y,#ff85ca
v10,spring,12,E,#8a4322
v10,spring,13,A,#d5241b
v10,spring,14,C,#001302
v10,spring,15,1,#fff1f6
v10,spring,16,X,#e4151c
v10,spring,17,E,#774d19
v10,spring,18,A,#e30026
v10,spring,19,B,#1e32e2
v10,spring,20,O,#82520d
v10,spring,21,R,#1d0a26
v10,spring,22,E,#7b4d15
v10,spring,23,C,#001816
v10,spring,24,0,#2fa92c
v10,spring,25,1,#e6f1f1
v10,spring,26,C,#031210
v10,spring,27,X,#de1b17
v10,spring,28,R,#0e1417
v10,spring,29,1,#f0e7ff
v10,spring,30,0,#1fac20
v11,spring,1,E,#f4fff6
v11,spring,2,R,#2e0214
v11,spring,3,A,#ef1b1f
v11,spring,4,B,#244dde
v11,spring,5,E,#ffffff
v11,spring,6,Y,#795c17
v11,spring,7,1,#872a9c
v11,spring,8,1,#8c41a4
v11,spring,9,E,#faf7ff
v11,spring,10,A,#e91923
v11,spring,11,C,#79159d
v11,spring,12,1,#901698
v11,spring,13,B,#0c3dd6
v11,spring,14,C,#882aad
v11,spring,15,B,#2645f2
v11,spring,16,R,#120700
v11,spring,17,X,#fff730
v11,spring,18,X,#f8eb26
v11,spring,19,X,#f0df0b
v11,spring,20,Y,#85402e
v11,spring,21,A,#e21d16
v11,spring,22,O,#872b9f
v11,spring,23,Y,#634923
v11,spring,24,0,#ffeefb
v11,spring,25,0,#fffffa
v11,spring,26,O,#802aa4
v11,spring,27,C,#7b2aa5
v11,spring,28,0,#dff6f6
v11,spring,29,O,#781e9f
v11,spring,30,R,#090f22
v12,spring,1,A,#ec2917
v12,spring,2,X,#0a48e4
v12,spring,3,C,#eef3f0
v12,spring,4,E,#0f47f5
v12,spring,5,1,#2aa53a
v12,spring,6,B,#1b49d8
v12,spring,7,B,#1a53dc
v12,spring,8,1,#16ac2e
v12,spring,9,Y,#f4f322
v12,spring,10,E,#133de5
v12,spring,11,A,#db071f
v12,spring,12,0,#0f1700
v12,spring,13,0,#090100
v12,spring,14,1,#32ad23
v12,spring,15,0,#070818
v12,spring,16,E,#1f4aea
v12,spring,17,B,#104ae5
v12,spring,18,O,#ed9600
v12,spring,19,Y,#fcd320
v12,spring,20,Y,#f7e326
v12,spring,21,R,#2b9f2c
v12,spring,22,X,#1755d8
v12,spring,23,A,#e10e1b
v12,spring,24,C,#fff8fc
v12,spring,25,O,#ff8b08
v12,spring,26,R,#2fa546
v12,spring,27,X,#1e51e8
v12,spring,28,O,#ff860d
v12,spring,29,C,#fffbfc
v12,spring,30,R,#199834
v13,spring,1,B,#104bd6
v13,spring,2,R,#e1150b
v13,spring,3,Y,#fae722
v13,spring,4,X,#1637e4
v13,spring,5,Y,#f7fa22
v13,spring,6,C,#fa87b8
v13,spring,7,B,#0b42e3
v13,spring,8,E,#2045e5
v13,spring,9,0,#f4f2ff
v13,spring,10,O,#11070e
v13,spring,11,Y,#fade18
v13,spring,12,R,#ec1205
v13,spring,13,1,#fc8eb8
v13,spring,14,A,#1a3bf0
v13,spring,15,C,#ff6fb0
v13,spring,16,C,#fc87c5
v13,spring,17,O,#001712
v13,spring,18,1,#ff83c2
v13,spring,19,E,#1f36c5
v13,spring,20,O,#110615
v13,spring,21,1,#ff8ad1
v13,spring,22,E,#0d4cea
v13,spring,23,R,#dc1908
v13,spring,24,A,#2955dd
v13,spring,25,X,#2c36e1
v13,spring,26,B,#3136e4
v13,spring,27,0,#f9ffff
v13,spring,28,0,#f2eaf1
v13,spring,29,X,#2430d1
v13,spring,30,A,#2639d6
v14,spring,1,X,#ffde25
v14,spring,2,A,#ea042d
v14,spring,3,1,#ff94af
v14,spring,4,Y,#f2e72a
v14,spring,5,Y,#eae108
v14,spring,6,R,#842792
v14,spring,7,C,#f3f12f
v14,spring,8,Y,#ffe811
v14,spring,9,C,#f0e420
v14,spring,10,E,#f9fd21
v14,spring,11,B,#1257eb
v14,spring,12,E,#fbe309
v14,spring,13,E,#eff515
v14,spring,14,X,#ebed21
v14,spring,15,R,#8e2ab4
v14,spring,16,B,#1551d6
v14,spring,17,O,#ff8e0d
v14,spring,18,A,#ec1925
v14,spring,19,C,#ffec18
v14,spring,20,B,#1640df
v14,spring,21,X,#faff25
v14,spring,22,1,#ff83bb
v14,spring,23,A,#dd1b0e
v14,spring,24,0,#fff2ff
v14,spring,25,1,#e58cc6
v14,spring,26,0,#fafffb
v14,spring,27,0,#fae3f0
v14,spring,28,O,#e5930d
v14,spring,29,R,#851a9f
v14,spring,30,O,#ff9f09
