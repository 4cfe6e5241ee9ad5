name,target_percent,cap_seconds,expected_cps,limit_cps
Sr-90 standard,1,3600,42,
Well water 1,5,7200,0.9,0.2
Well water 2,5,7200,0.12,0.1
Soil leachate,3,7200,3.5,
Air filter,10,3600,0.4,0.2
Reagent blank,10,3600,0,0.2
