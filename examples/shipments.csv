id,origin,destination,cargo,weight_kg,volume_m3
AWB-1001,FRA,JFK,dangerous,37.6,0.1
AWB-1002,FRA,NBO,perishable,120,1.2
AWB-1003,FRA,JFK,general,2,0.004
