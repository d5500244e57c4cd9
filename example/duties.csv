duty,depot,day,sign_on,sign_off
A1,Ashford,mon,300,780
A1,Ashford,tue,300,780
A1,Ashford,wed,300,780
A2,Ashford,thu,840,1320
A2,Ashford,fri,840,1320
A3,Ashford,fri,360,840
A4,Ashford,sun,900,1380
D1,Dover,mon,330,810
D2,Dover,mon,600,1080
D3,Dover,mon,1320,1800
D1,Dover,tue,330,810
D3,Dover,tue,1320,1800
D2,Dover,thu,600,1080
D2,Dover,sat,600,1080
H1,Hastings,wed,420,900
H1,Hastings,thu,420,900
