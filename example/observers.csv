code,latitude,longitude,dark_from,dark_until,reach,allowance
ANN,52.2,0.1,19:00,05:00,14.5,3
BOB,48.1,11.6,18:00,04:30,12.0,2
CY,45.4,-75.7,00:00,10:00,15.5,4
DEE,47.6,-122.3,03:00,13:00,13.0,2
EMI,43.1,141.3,09:30,19:30,14.0,3
FAY,-33.9,151.2,11:00,17:00,15.0,3
