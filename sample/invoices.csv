invoice,buyer,lot,amount
A101,Pwani Tea,4012,6182.40
A102,Pwani Tea,4019,7904.00
A103,Pwani Tea,4107,5466.24
A104,Pwani Tea,4230,8351.20
A105,Pwani Tea,4288,4779.60
A106,Nile Blenders,4033,6720.00
A107,Nile Blenders,4034,6720.00
A108,Nile Blenders,4150,9148.80
A109,Kilindini Packers,4071,5293.12
A110,Kilindini Packers,4202,7015.68
