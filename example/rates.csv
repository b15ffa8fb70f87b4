style,step,rate,description
POLO,10,0.85,join shoulders
POLO,20,1.50,attach collar
POLO,30,1.125,set sleeves
POLO,40,0.60,hem
