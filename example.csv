serial,connector,cavity,tool,result
H101,J1,3,T7,FAIL
H101,J2,1,T9,FAIL
H102,J1,3,T7,FAIL
H102,J2,1,T9,FAIL
H103,J1,3,T7,FAIL
H103,J2,1,T9,FAIL
H102,J2,1,T9,PASS
H104,J1,3,T7
