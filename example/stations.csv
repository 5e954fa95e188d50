station,latitude,longitude
Ashby,52.75,-1.47
Brook,52.41,-1.12
Colne,52.96,-0.88
Denby,53.12,-1.61
Eaton,52.58,-0.64
Frome,52.30,-1.70
