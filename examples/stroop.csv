kind,time_ms,marker,task,hand,word,ink
block,,,name the ink,left,,
plain,1500,1,,,,
trial,2000,11,,,RED,red
trial,3500,22,,,RED,blue
trial,5016.667,22,,,GREEN,red
block,,,read the word,right,,black
trial,9000,11,,,BLUE,
trial,10500,11,,both,BLUE,
