ticket,operator,bundle,step,pieces,repair,paid
501,Rahima,4127,10,20,,
502,Nasrin,4127,20,20,,
503,Jamal,4127,30,20,,
504,Shirin,4127,40,18,,
505,Rahima,4135,10,24,,
506,Nasrin,4135,20,14,,
507,Jamal,4135,20,10,,
508,Shirin,4135,20,3,R1,
509,Jamal,4135,30,24,,
510,Shirin,4135,40,24,,
511,Rahima,4127,10,20,,
512,Nasrin,4172,20,12,,
513,Jamal,4172,20,10,,
514,Shirin,4172,40,19,,
515,Rahima,4180,10,30,,
507,Jamal,4135,20,10,,
