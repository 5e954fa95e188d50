station,month,description
Brook,1985-06,moved to the airfield
Eaton,1991-02,screen repainted
