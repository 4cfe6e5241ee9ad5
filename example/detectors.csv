name,background_cps,address
A,0.35,127.0.0.1:4001
B,0.50,127.0.0.1:4002
C,0.80,127.0.0.1:4003
