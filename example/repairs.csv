repair,operator,bundle,step,pieces,rate
R1,Shirin,4135,20,3,2.00
