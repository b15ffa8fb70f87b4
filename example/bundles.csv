bundle,style,pieces,steps,final
4127,POLO,20,10 20 30 40,18
4135,POLO,24,10 20 30 40,24
4172,POLO,20,10 20 30 40,19
4180,POLO,30,10 20 30 40,
