payment,buyer,amount,reference
P1,Pwani Tea,27878.84,TEA
P2,Nile Blenders,6720.00,
P3,Nile Blenders,9418.80,SALE 2
P4,Kilindini Packers,5293.12,
P5,Kilindini Packers,5283.12,
P6,,7015.68,
P7,Pwani Tea,3000.00,ON ACCOUNT
