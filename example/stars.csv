name,ra,dec,brightest,faintest
Z Cam,126.305,73.111,12.5,13.8
SS Cyg,325.678,43.586,11.5,12.4
U Gem,118.772,22.001,13.8,15.0
R CrB,237.143,28.157,5.8,6.3
VW Hyi,62.297,-71.295,13.3,14.4
