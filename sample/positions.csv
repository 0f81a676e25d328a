account,underlying,expiry,strike,right,long
A100,ACME,2030-01-18,150,call,10
A100,ACME,2030-01-18,150,put,5
A100,ACME,2030-01-18,155,call,3
A100,BOLT,2030-01-18,42.50,put,20
A100,ACME,2030-02-15,150,call,7
B200,ACME,2030-01-18,150,call,2
B200,BOLT,2030-01-18,42,call,8
B200,BOLT,2030-01-18,45,call,0
B200,COIL,2030-01-18,10,put,1
