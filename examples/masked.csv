kind,time_ms,marker,quiet_ms,word
block,,,1500,
trial,1000,11,,HOUSE
plain,1100,2,,
trial,3500,12,,BLICK
plain,3600,2,,
trial,6000,11,800,RIVER
plain,6100,2,,
