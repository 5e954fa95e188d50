station,month,temperature
Ashby,1980-01,3.2
Ashby,1980-02,4.3
Ashby,1980-03,4.9
Ashby,1980-04,9.0
Ashby,1980-05,12.9
Ashby,1980-06,15.3
Ashby,1980-07,17.8
Ashby,1980-08,14.4
Ashby,1980-09,13.4
Ashby,1980-10,9.8
Ashby,1980-11,6.4
Ashby,1980-12,4.1
Ashby,1981-01,3.5
Ashby,1981-02,3.9
Ashby,1981-03,6.2
Ashby,1981-04,11.3
Ashby,1981-05,13.1
Ashby,1981-06,12.7
Ashby,1981-07,16.2
Ashby,1981-08,14.9
Ashby,1981-09,13.2
Ashby,1981-10,12.4
Ashby,1981-11,7.0
Ashby,1981-12,2.2
Ashby,1982-01,3.6
Ashby,1982-02,2.9
Ashby,1982-03,3.9
Ashby,1982-04,7.4
Ashby,1982-05,11.2
Ashby,1982-06,14.2
Ashby,1982-07,15.4
Ashby,1982-08,15.5
Ashby,1982-09,15.8
Ashby,1982-10,10.0
Ashby,1982-11,6.5
Ashby,1982-12,4.1
Ashby,1983-01,4.4
Ashby,1983-02,2.9
Ashby,1983-03,7.1
Ashby,1983-04,7.1
Ashby,1983-05,10.7
Ashby,1983-06,14.6
Ashby,1983-07,14.9
Ashby,1983-08,14.7
Ashby,1983-09,14.2
Ashby,1983-10,11.4
Ashby,1983-11,7.7
Ashby,1983-12,4.2
Ashby,1984-01,4.9
Ashby,1984-02,4.1
Ashby,1984-03,5.4
Ashby,1984-04,9.9
Ashby,1984-05,10.7
Ashby,1984-06,15.2
Ashby,1984-07,16.7
Ashby,1984-08,15.5
Ashby,1984-09,12.9
Ashby,1984-10,11.0
Ashby,1984-11,6.6
Ashby,1984-12,3.9
Ashby,1985-01,1.9
Ashby,1985-02,5.4
Ashby,1985-03,4.6
Ashby,1985-04,9.7
Ashby,1985-05,12.2
Ashby,1985-06,14.3
Ashby,1985-07,16.7
Ashby,1985-08,16.0
Ashby,1985-09,13.9
Ashby,1985-10,9.0
Ashby,1985-11,7.2
Ashby,1985-12,5.8
Ashby,1986-01,3.6
Ashby,1986-02,4.8
Ashby,1986-03,7.7
Ashby,1986-04,9.1
Ashby,1986-05,14.5
Ashby,1986-06,12.6
Ashby,1986-07,15.5
Ashby,1986-08,12.7
Ashby,1986-09,14.9
Ashby,1986-10,10.7
Ashby,1986-11,9.1
Ashby,1986-12,4.3
Ashby,1987-01,0.9
Ashby,1987-02,5.2
Ashby,1987-03,3.7
Ashby,1987-04,6.8
Ashby,1987-05,11.6
Ashby,1987-06,15.3
Ashby,1987-07,15.3
Ashby,1987-08,16.2
Ashby,1987-09,11.6
Ashby,1987-10,12.4
Ashby,1987-11,7.1
Ashby,1987-12,4.5
Ashby,1988-01,5.0
Ashby,1988-02,4.7
Ashby,1988-03,6.6
Ashby,1988-04,8.5
Ashby,1988-05,12.8
Ashby,1988-06,16.2
Ashby,1988-07,18.2
Ashby,1988-08,16.5
Ashby,1988-09,14.8
Ashby,1988-10,12.0
Ashby,1988-11,8.9
Ashby,1988-12,5.8
Ashby,1989-01,3.8
Ashby,1989-02,3.9
Ashby,1989-03,7.9
Ashby,1989-04,9.7
Ashby,1989-05,12.9
Ashby,1989-06,19.8
Ashby,1989-07,18.1
Ashby,1989-08,17.4
Ashby,1989-09,14.9
Ashby,1989-10,10.2
Ashby,1989-11,9.9
Ashby,1989-12,5.5
Ashby,1990-01,4.2
Ashby,1990-02,5.6
Ashby,1990-03,7.6
Ashby,1990-04,10.1
Ashby,1990-05,13.1
Ashby,1990-06,18.2
Ashby,1990-07,17.9
Ashby,1990-08,15.6
Ashby,1990-09,15.6
Ashby,1990-10,11.9
Ashby,1990-11,8.2
Ashby,1990-12,6.1
Ashby,1991-01,4.4
Ashby,1991-02,7.1
Ashby,1991-03,6.8
Ashby,1991-04,10.2
Ashby,1991-05,14.3
Ashby,1991-06,15.2
Ashby,1991-07,18.5
Ashby,1991-08,16.7
Ashby,1991-09,16.4
Ashby,1991-10,10.6
Ashby,1991-11,8.9
Ashby,1991-12,3.7
Ashby,1992-01,3.5
Ashby,1992-02,4.5
Ashby,1992-03,7.2
Ashby,1992-04,12.3
Ashby,1992-05,15.2
Ashby,1992-06,14.0
Ashby,1992-07,16.0
Ashby,1992-08,17.9
Ashby,1992-09,15.3
Ashby,1992-10,10.1
Ashby,1992-11,8.7
Ashby,1992-12,4.4
Ashby,1993-01,3.2
Ashby,1993-02,3.0
Ashby,1993-03,6.1
Ashby,1993-04,12.2
Ashby,1993-05,13.2
Ashby,1993-06,15.7
Ashby,1993-07,19.8
Ashby,1993-08,16.5
Ashby,1993-09,14.6
Ashby,1993-10,11.6
Ashby,1993-11,8.7
Ashby,1993-12,5.2
Ashby,1994-01,5.9
Ashby,1994-02,4.2
Ashby,1994-03,7.1
Ashby,1994-04,10.0
Ashby,1994-05,12.0
Ashby,1994-06,14.2
Ashby,1994-07,16.9
Ashby,1994-08,14.1
Ashby,1994-09,14.9
Ashby,1994-10,11.7
Ashby,1994-11,8.3
Ashby,1994-12,5.3
Ashby,1995-01,4.4
Ashby,1995-02,4.2
Ashby,1995-03,7.3
Ashby,1995-04,7.7
Ashby,1995-05,14.0
Ashby,1995-06,14.5
Ashby,1995-07,17.2
Ashby,1995-08,16.0
Ashby,1995-09,14.1
Ashby,1995-10,10.8
Ashby,1995-11,9.9
Ashby,1995-12,4.2
Ashby,1996-01,2.9
Ashby,1996-02,4.7
Ashby,1996-03,6.8
Ashby,1996-04,9.4
Ashby,1996-05,11.8
Ashby,1996-06,14.8
Ashby,1996-07,18.0
Ashby,1996-08,15.3
Ashby,1996-09,15.1
Ashby,1996-10,12.5
Ashby,1996-11,8.4
Ashby,1996-12,4.3
Ashby,1997-01,
Ashby,1997-02,4.8
Ashby,1997-03,6.9
Ashby,1997-04,8.9
Ashby,1997-05,11.9
Ashby,1997-06,15.4
Ashby,1997-07,17.5
Ashby,1997-08,15.4
Ashby,1997-09,15.1
Ashby,1997-10,
Ashby,1997-11,8.9
Ashby,1997-12,5.4
Ashby,1998-01,5.6
Ashby,1998-02,5.8
Ashby,1998-03,7.4
Ashby,1998-04,8.6
Ashby,1998-05,10.7
Ashby,1998-06,16.6
Ashby,1998-07,17.0
Ashby,1998-08,16.3
Ashby,1998-09,15.4
Ashby,1998-10,11.2
Ashby,1998-11,7.7
Ashby,1998-12,7.9
Ashby,1999-01,2.2
Ashby,1999-02,5.7
Ashby,1999-03,7.6
Ashby,1999-04,11.7
Ashby,1999-05,13.0
Ashby,1999-06,16.3
Ashby,1999-07,15.8
Ashby,1999-08,16.7
Ashby,1999-09,12.1
Ashby,1999-10,10.6
Ashby,1999-11,8.2
Ashby,1999-12,5.5
Brook,1980-01,3.6
Brook,1980-02,4.6
Brook,1980-03,5.2
Brook,1980-04,9.2
Brook,1980-05,13.2
Brook,1980-06,15.7
Brook,1980-07,
Brook,1980-08,14.9
Brook,1980-09,14.3
Brook,1980-10,10.1
Brook,1980-11,6.6
Brook,1980-12,5.0
Brook,1981-01,3.5
Brook,1981-02,4.4
Brook,1981-03,6.4
Brook,1981-04,
Brook,1981-05,13.4
Brook,1981-06,13.0
Brook,1981-07,16.7
Brook,1981-08,15.2
Brook,1981-09,13.5
Brook,1981-10,12.5
Brook,1981-11,7.0
Brook,1981-12,2.5
Brook,1982-01,3.8
Brook,1982-02,3.5
Brook,1982-03,4.5
Brook,1982-04,7.8
Brook,1982-05,11.5
Brook,1982-06,14.7
Brook,1982-07,15.7
Brook,1982-08,15.8
Brook,1982-09,16.5
Brook,1982-10,10.2
Brook,1982-11,6.7
Brook,1982-12,4.3
Brook,1983-01,4.9
Brook,1983-02,2.8
Brook,1983-03,7.5
Brook,1983-04,7.4
Brook,1983-05,10.8
Brook,1983-06,14.7
Brook,1983-07,15.0
Brook,1983-08,15.3
Brook,1983-09,14.3
Brook,1983-10,11.9
Brook,1983-11,7.9
Brook,1983-12,4.5
Brook,1984-01,5.1
Brook,1984-02,4.2
Brook,1984-03,5.5
Brook,1984-04,10.6
Brook,1984-05,11.4
Brook,1984-06,15.1
Brook,1984-07,17.3
Brook,1984-08,15.8
Brook,1984-09,13.3
Brook,1984-10,11.1
Brook,1984-11,6.9
Brook,1984-12,4.0
Brook,1985-01,
Brook,1985-02,5.3
Brook,1985-03,5.2
Brook,1985-04,10.2
Brook,1985-05,12.7
Brook,1985-06,13.7
Brook,1985-07,16.1
Brook,1985-08,15.3
Brook,1985-09,13.0
Brook,1985-10,8.5
Brook,1985-11,6.8
Brook,1985-12,5.0
Brook,1986-01,3.3
Brook,1986-02,4.1
Brook,1986-03,6.9
Brook,1986-04,8.5
Brook,1986-05,13.5
Brook,1986-06,12.1
Brook,1986-07,15.1
Brook,1986-08,12.0
Brook,1986-09,14.2
Brook,1986-10,10.0
Brook,1986-11,8.6
Brook,1986-12,3.6
Brook,1987-01,0.1
Brook,1987-02,4.5
Brook,1987-03,3.5
Brook,1987-04,6.3
Brook,1987-05,11.1
Brook,1987-06,14.7
Brook,1987-07,14.9
Brook,1987-08,15.3
Brook,1987-09,11.0
Brook,1987-10,12.0
Brook,1987-11,6.5
Brook,1987-12,4.0
Brook,1988-01,4.4
Brook,1988-02,4.1
Brook,1988-03,6.1
Brook,1988-04,8.2
Brook,1988-05,12.3
Brook,1988-06,15.2
Brook,1988-07,17.5
Brook,1988-08,16.0
Brook,1988-09,14.3
Brook,1988-10,11.7
Brook,1988-11,8.3
Brook,1988-12,5.3
Brook,1989-01,3.2
Brook,1989-02,3.3
Brook,1989-03,7.4
Brook,1989-04,9.6
Brook,1989-05,12.4
Brook,1989-06,19.2
Brook,1989-07,17.6
Brook,1989-08,17.2
Brook,1989-09,14.2
Brook,1989-10,9.7
Brook,1989-11,9.2
Brook,1989-12,5.1
Brook,1990-01,3.7
Brook,1990-02,5.4
Brook,1990-03,7.2
Brook,1990-04,9.3
Brook,1990-05,12.4
Brook,1990-06,17.4
Brook,1990-07,17.0
Brook,1990-08,14.6
Brook,1990-09,15.0
Brook,1990-10,11.3
Brook,1990-11,8.0
Brook,1990-12,5.6
Brook,1991-01,3.9
Brook,1991-02,6.3
Brook,1991-03,6.0
Brook,1991-04,9.2
Brook,1991-05,13.8
Brook,1991-06,14.5
Brook,1991-07,17.5
Brook,1991-08,15.9
Brook,1991-09,15.4
Brook,1991-10,9.9
Brook,1991-11,8.2
Brook,1991-12,3.0
Brook,1992-01,3.1
Brook,1992-02,3.9
Brook,1992-03,6.4
Brook,1992-04,11.4
Brook,1992-05,14.6
Brook,1992-06,13.5
Brook,1992-07,15.4
Brook,1992-08,17.7
Brook,1992-09,14.6
Brook,1992-10,9.4
Brook,1992-11,8.3
Brook,1992-12,3.4
Brook,1993-01,2.4
Brook,1993-02,2.6
Brook,1993-03,5.7
Brook,1993-04,11.8
Brook,1993-05,13.0
Brook,1993-06,15.0
Brook,1993-07,19.4
Brook,1993-08,15.4
Brook,1993-09,14.1
Brook,1993-10,10.7
Brook,1993-11,8.2
Brook,1993-12,4.6
Brook,1994-01,5.4
Brook,1994-02,3.3
Brook,1994-03,6.7
Brook,1994-04,9.0
Brook,1994-05,11.3
Brook,1994-06,13.6
Brook,1994-07,16.5
Brook,1994-08,13.3
Brook,1994-09,14.3
Brook,1994-10,11.2
Brook,1994-11,8.0
Brook,1994-12,5.0
Brook,1995-01,4.0
Brook,1995-02,3.8
Brook,1995-03,6.7
Brook,1995-04,6.9
Brook,1995-05,13.6
Brook,1995-06,14.2
Brook,1995-07,16.9
Brook,1995-08,15.6
Brook,1995-09,13.4
Brook,1995-10,10.0
Brook,1995-11,9.2
Brook,1995-12,3.9
Brook,1996-01,2.0
Brook,1996-02,4.3
Brook,1996-03,6.1
Brook,1996-04,9.2
Brook,1996-05,11.1
Brook,1996-06,14.4
Brook,1996-07,17.9
Brook,1996-08,14.8
Brook,1996-09,14.7
Brook,1996-10,11.7
Brook,1996-11,8.0
Brook,1996-12,3.3
Brook,1997-01,6.0
Brook,1997-02,4.0
Brook,1997-03,6.3
Brook,1997-04,8.6
Brook,1997-05,11.1
Brook,1997-06,14.7
Brook,1997-07,16.7
Brook,1997-08,15.0
Brook,1997-09,14.3
Brook,1997-10,12.5
Brook,1997-11,8.0
Brook,1997-12,4.8
Brook,1998-01,4.7
Brook,1998-02,4.9
Brook,1998-03,6.7
Brook,1998-04,8.2
Brook,1998-05,10.1
Brook,1998-06,16.2
Brook,1998-07,16.2
Brook,1998-08,15.5
Brook,1998-09,14.5
Brook,1998-10,10.6
Brook,1998-11,7.0
Brook,1998-12,7.3
Brook,1999-01,1.8
Brook,1999-02,5.1
Brook,1999-03,7.4
Brook,1999-04,11.0
Brook,1999-05,12.5
Brook,1999-06,15.7
Brook,1999-07,15.3
Brook,1999-08,16.0
Brook,1999-09,11.6
Brook,1999-10,10.1
Brook,1999-11,7.9
Brook,1999-12,5.2
Colne,1980-01,3.0
Colne,1980-02,3.7
Colne,1980-03,4.5
Colne,1980-04,8.6
Colne,1980-05,12.3
Colne,1980-06,14.8
Colne,1980-07,
Colne,1980-08,14.3
Colne,1980-09,13.3
Colne,1980-10,9.2
Colne,1980-11,6.0
Colne,1980-12,3.8
Colne,1981-01,3.3
Colne,1981-02,3.7
Colne,1981-03,5.7
Colne,1981-04,11.1
Colne,1981-05,12.5
Colne,1981-06,12.4
Colne,1981-07,15.8
Colne,1981-08,14.5
Colne,1981-09,12.6
Colne,1981-10,12.1
Colne,1981-11,6.7
Colne,1981-12,2.1
Colne,1982-01,3.2
Colne,1982-02,2.8
Colne,1982-03,3.7
Colne,1982-04,7.2
Colne,1982-05,10.7
Colne,1982-06,14.1
Colne,1982-07,15.3
Colne,1982-08,15.6
Colne,1982-09,15.5
Colne,1982-10,9.3
Colne,1982-11,6.0
Colne,1982-12,4.2
Colne,1983-01,4.2
Colne,1983-02,2.2
Colne,1983-03,7.0
Colne,1983-04,6.7
Colne,1983-05,10.3
Colne,1983-06,14.6
Colne,1983-07,14.8
Colne,1983-08,14.7
Colne,1983-09,13.6
Colne,1983-10,11.2
Colne,1983-11,7.1
Colne,1983-12,4.0
Colne,1984-01,4.6
Colne,1984-02,3.9
Colne,1984-03,4.7
Colne,1984-04,9.8
Colne,1984-05,10.6
Colne,1984-06,14.6
Colne,1984-07,16.3
Colne,1984-08,15.3
Colne,1984-09,12.5
Colne,1984-10,10.9
Colne,1984-11,6.3
Colne,1984-12,3.3
Colne,1985-01,1.6
Colne,1985-02,4.8
Colne,1985-03,4.6
Colne,1985-04,9.6
Colne,1985-05,12.3
Colne,1985-06,14.0
Colne,1985-07,16.4
Colne,1985-08,15.6
Colne,1985-09,13.7
Colne,1985-10,8.4
Colne,1985-11,7.1
Colne,1985-12,5.2
Colne,1986-01,3.5
Colne,1986-02,4.5
Colne,1986-03,7.0
Colne,1986-04,8.9
Colne,1986-05,14.0
Colne,1986-06,12.3
Colne,1986-07,15.6
Colne,1986-08,12.4
Colne,1986-09,14.5
Colne,1986-10,10.4
Colne,1986-11,8.8
Colne,1986-12,3.5
Colne,1987-01,0.2
Colne,1987-02,4.9
Colne,1987-03,3.7
Colne,1987-04,6.5
Colne,1987-05,11.5
Colne,1987-06,14.9
Colne,1987-07,15.0
Colne,1987-08,15.5
Colne,1987-09,11.2
Colne,1987-10,12.5
Colne,1987-11,6.9
Colne,1987-12,4.3
Colne,1988-01,4.4
Colne,1988-02,4.3
Colne,1988-03,6.5
Colne,1988-04,8.2
Colne,1988-05,12.7
Colne,1988-06,16.0
Colne,1988-07,18.2
Colne,1988-08,16.4
Colne,1988-09,14.4
Colne,1988-10,11.5
Colne,1988-11,8.3
Colne,1988-12,5.3
Colne,1989-01,3.8
Colne,1989-02,3.6
Colne,1989-03,7.7
Colne,1989-04,9.6
Colne,1989-05,12.5
Colne,1989-06,19.4
Colne,1989-07,18.0
Colne,1989-08,17.5
Colne,1989-09,14.3
Colne,1989-10,10.0
Colne,1989-11,9.3
Colne,1989-12,4.9
Colne,1990-01,4.0
Colne,1990-02,5.2
Colne,1990-03,7.6
Colne,1990-04,9.7
Colne,1990-05,12.6
Colne,1990-06,17.8
Colne,1990-07,17.4
Colne,1990-08,14.7
Colne,1990-09,15.1
Colne,1990-10,11.7
Colne,1990-11,7.9
Colne,1990-12,6.2
Colne,1991-01,3.8
Colne,1991-02,6.8
Colne,1991-03,6.6
Colne,1991-04,9.2
Colne,1991-05,13.8
Colne,1991-06,14.7
Colne,1991-07,18.1
Colne,1991-08,16.2
Colne,1991-09,15.5
Colne,1991-10,10.5
Colne,1991-11,8.4
Colne,1991-12,3.3
Colne,1992-01,3.6
Colne,1992-02,4.2
Colne,1992-03,6.9
Colne,1992-04,11.5
Colne,1992-05,14.6
Colne,1992-06,13.9
Colne,1992-07,16.1
Colne,1992-08,17.5
Colne,1992-09,15.2
Colne,1992-10,9.7
Colne,1992-11,8.7
Colne,1992-12,4.1
Colne,1993-01,2.8
Colne,1993-02,3.0
Colne,1993-03,5.8
Colne,1993-04,12.0
Colne,1993-05,13.2
Colne,1993-06,15.2
Colne,1993-07,19.6
Colne,1993-08,16.2
Colne,1993-09,14.3
Colne,1993-10,10.9
Colne,1993-11,8.7
Colne,1993-12,4.9
Colne,1994-01,5.5
Colne,1994-02,3.8
Colne,1994-03,6.9
Colne,1994-04,9.9
Colne,1994-05,11.5
Colne,1994-06,14.3
Colne,1994-07,16.8
Colne,1994-08,13.6
Colne,1994-09,14.3
Colne,1994-10,11.4
Colne,1994-11,7.9
Colne,1994-12,5.1
Colne,1995-01,4.3
Colne,1995-02,3.7
Colne,1995-03,6.8
Colne,1995-04,7.1
Colne,1995-05,13.7
Colne,1995-06,14.4
Colne,1995-07,17.3
Colne,1995-08,15.6
Colne,1995-09,14.1
Colne,1995-10,10.3
Colne,1995-11,9.5
Colne,1995-12,4.1
Colne,1996-01,2.5
Colne,1996-02,4.3
Colne,1996-03,6.6
Colne,1996-04,9.0
Colne,1996-05,11.5
Colne,1996-06,14.5
Colne,1996-07,
Colne,1996-08,15.2
Colne,1996-09,15.1
Colne,1996-10,12.4
Colne,1996-11,7.8
Colne,1996-12,3.8
Colne,1997-01,6.4
Colne,1997-02,4.1
Colne,1997-03,6.6
Colne,1997-04,8.7
Colne,1997-05,11.5
Colne,1997-06,15.2
Colne,1997-07,16.7
Colne,1997-08,15.4
Colne,1997-09,14.3
Colne,1997-10,12.9
Colne,1997-11,8.6
Colne,1997-12,5.4
Colne,1998-01,5.2
Colne,1998-02,5.3
Colne,1998-03,7.4
Colne,1998-04,8.4
Colne,1998-05,10.4
Colne,1998-06,16.1
Colne,1998-07,16.9
Colne,1998-08,16.0
Colne,1998-09,15.2
Colne,1998-10,10.6
Colne,1998-11,7.4
Colne,1998-12,7.1
Colne,1999-01,2.0
Colne,1999-02,5.2
Colne,1999-03,7.2
Colne,1999-04,11.4
Colne,1999-05,13.0
Colne,1999-06,15.9
Colne,1999-07,15.4
Colne,1999-08,16.3
Colne,1999-09,11.8
Colne,1999-10,10.5
Colne,1999-11,7.9
Colne,1999-12,5.2
Denby,1980-01,2.2
Denby,1980-02,3.2
Denby,1980-03,3.9
Denby,1980-04,8.0
Denby,1980-05,12.0
Denby,1980-06,14.2
Denby,1980-07,17.1
Denby,1980-08,13.8
Denby,1980-09,12.9
Denby,1980-10,8.8
Denby,1980-11,5.3
Denby,1980-12,3.4
Denby,1981-01,2.4
Denby,1981-02,3.2
Denby,1981-03,5.2
Denby,1981-04,10.3
Denby,1981-05,12.0
Denby,1981-06,11.7
Denby,1981-07,15.3
Denby,1981-08,13.6
Denby,1981-09,12.3
Denby,1981-10,11.2
Denby,1981-11,6.3
Denby,1981-12,1.4
Denby,1982-01,2.8
Denby,1982-02,2.2
Denby,1982-03,2.9
Denby,1982-04,6.5
Denby,1982-05,10.1
Denby,1982-06,13.8
Denby,1982-07,14.7
Denby,1982-08,15.1
Denby,1982-09,15.1
Denby,1982-10,8.7
Denby,1982-11,5.4
Denby,1982-12,3.4
Denby,1983-01,3.6
Denby,1983-02,1.6
Denby,1983-03,6.5
Denby,1983-04,
Denby,1983-05,10.0
Denby,1983-06,13.8
Denby,1983-07,14.1
Denby,1983-08,14.0
Denby,1983-09,13.4
Denby,1983-10,10.5
Denby,1983-11,6.6
Denby,1983-12,3.2
Denby,1984-01,3.9
Denby,1984-02,3.2
Denby,1984-03,4.4
Denby,1984-04,8.9
Denby,1984-05,10.1
Denby,1984-06,13.9
Denby,1984-07,15.9
Denby,1984-08,14.6
Denby,1984-09,12.1
Denby,1984-10,10.3
Denby,1984-11,5.7
Denby,1984-12,3.0
Denby,1985-01,0.9
Denby,1985-02,4.3
Denby,1985-03,3.8
Denby,1985-04,9.2
Denby,1985-05,11.3
Denby,1985-06,13.5
Denby,1985-07,
Denby,1985-08,15.0
Denby,1985-09,13.1
Denby,1985-10,8.1
Denby,1985-11,6.4
Denby,1985-12,4.6
Denby,1986-01,3.0
Denby,1986-02,4.1
Denby,1986-03,6.2
Denby,1986-04,8.4
Denby,1986-05,13.6
Denby,1986-06,12.1
Denby,1986-07,14.8
Denby,1986-08,11.9
Denby,1986-09,13.8
Denby,1986-10,9.7
Denby,1986-11,8.5
Denby,1986-12,3.5
Denby,1987-01,-0.3
Denby,1987-02,4.2
Denby,1987-03,3.0
Denby,1987-04,6.5
Denby,1987-05,10.8
Denby,1987-06,14.6
Denby,1987-07,14.5
Denby,1987-08,15.0
Denby,1987-09,10.6
Denby,1987-10,11.7
Denby,1987-11,6.3
Denby,1987-12,3.6
Denby,1988-01,3.8
Denby,1988-02,3.9
Denby,1988-03,5.9
Denby,1988-04,7.4
Denby,1988-05,11.9
Denby,1988-06,
Denby,1988-07,17.5
Denby,1988-08,15.5
Denby,1988-09,13.9
Denby,1988-10,11.1
Denby,1988-11,8.0
Denby,1988-12,5.1
Denby,1989-01,3.0
Denby,1989-02,2.9
Denby,1989-03,6.9
Denby,1989-04,8.9
Denby,1989-05,11.9
Denby,1989-06,18.9
Denby,1989-07,17.4
Denby,1989-08,16.8
Denby,1989-09,13.8
Denby,1989-10,9.3
Denby,1989-11,8.7
Denby,1989-12,4.6
Denby,1990-01,3.2
Denby,1990-02,5.0
Denby,1990-03,6.9
Denby,1990-04,9.0
Denby,1990-05,12.0
Denby,1990-06,17.3
Denby,1990-07,16.8
Denby,1990-08,14.6
Denby,1990-09,14.5
Denby,1990-10,10.9
Denby,1990-11,
Denby,1990-12,5.2
Denby,1991-01,3.7
Denby,1991-02,6.1
Denby,1991-03,5.7
Denby,1991-04,9.3
Denby,1991-05,13.4
Denby,1991-06,14.0
Denby,1991-07,17.4
Denby,1991-08,15.7
Denby,1991-09,15.3
Denby,1991-10,9.9
Denby,1991-11,7.8
Denby,1991-12,2.9
Denby,1992-01,2.8
Denby,1992-02,3.6
Denby,1992-03,6.3
Denby,1992-04,10.9
Denby,1992-05,14.1
Denby,1992-06,13.0
Denby,1992-07,15.2
Denby,1992-08,17.1
Denby,1992-09,14.4
Denby,1992-10,9.3
Denby,1992-11,7.8
Denby,1992-12,3.3
Denby,1993-01,2.1
Denby,1993-02,2.1
Denby,1993-03,5.4
Denby,1993-04,11.6
Denby,1993-05,12.5
Denby,1993-06,14.7
Denby,1993-07,19.2
Denby,1993-08,15.2
Denby,1993-09,13.5
Denby,1993-10,10.4
Denby,1993-11,7.9
Denby,1993-12,4.1
Denby,1994-01,
Denby,1994-02,3.5
Denby,1994-03,6.8
Denby,1994-04,9.5
Denby,1994-05,11.4
Denby,1994-06,14.1
Denby,1994-07,16.9
Denby,1994-08,13.5
Denby,1994-09,14.6
Denby,1994-10,11.5
Denby,1994-11,8.1
Denby,1994-12,4.9
Denby,1995-01,4.3
Denby,1995-02,3.7
Denby,1995-03,6.9
Denby,1995-04,7.4
Denby,1995-05,13.7
Denby,1995-06,14.3
Denby,1995-07,17.2
Denby,1995-08,16.0
Denby,1995-09,13.7
Denby,1995-10,10.4
Denby,1995-11,9.5
Denby,1995-12,4.1
Denby,1996-01,2.4
Denby,1996-02,4.5
Denby,1996-03,6.6
Denby,1996-04,9.3
Denby,1996-05,11.4
Denby,1996-06,14.5
Denby,1996-07,17.7
Denby,1996-08,15.1
Denby,1996-09,15.1
Denby,1996-10,12.1
Denby,1996-11,8.3
Denby,1996-12,4.0
Denby,1997-01,6.2
Denby,1997-02,4.3
Denby,1997-03,6.6
Denby,1997-04,8.5
Denby,1997-05,11.8
Denby,1997-06,14.9
Denby,1997-07,17.0
Denby,1997-08,15.2
Denby,1997-09,14.5
Denby,1997-10,12.8
Denby,1997-11,
Denby,1997-12,5.1
Denby,1998-01,5.1
Denby,1998-02,5.5
Denby,1998-03,7.5
Denby,1998-04,8.2
Denby,1998-05,10.5
Denby,1998-06,16.0
Denby,1998-07,16.9
Denby,1998-08,15.8
Denby,1998-09,14.9
Denby,1998-10,10.6
Denby,1998-11,7.3
Denby,1998-12,7.6
Denby,1999-01,2.0
Denby,1999-02,5.4
Denby,1999-03,7.3
Denby,1999-04,11.4
Denby,1999-05,13.0
Denby,1999-06,16.3
Denby,1999-07,15.8
Denby,1999-08,16.3
Denby,1999-09,11.9
Denby,1999-10,11.0
Denby,1999-11,7.9
Denby,1999-12,5.1
Eaton,1980-01,3.4
Eaton,1980-02,4.1
Eaton,1980-03,5.2
Eaton,1980-04,9.4
Eaton,1980-05,13.2
Eaton,1980-06,15.3
Eaton,1980-07,18.1
Eaton,1980-08,14.9
Eaton,1980-09,13.7
Eaton,1980-10,9.9
Eaton,1980-11,6.7
Eaton,1980-12,4.4
Eaton,1981-01,3.6
Eaton,1981-02,4.2
Eaton,1981-03,6.2
Eaton,1981-04,11.5
Eaton,1981-05,13.2
Eaton,1981-06,13.0
Eaton,1981-07,16.4
Eaton,1981-08,15.2
Eaton,1981-09,13.4
Eaton,1981-10,12.3
Eaton,1981-11,7.2
Eaton,1981-12,2.4
Eaton,1982-01,3.4
Eaton,1982-02,3.4
Eaton,1982-03,
Eaton,1982-04,7.8
Eaton,1982-05,11.4
Eaton,1982-06,14.7
Eaton,1982-07,15.7
Eaton,1982-08,16.0
Eaton,1982-09,16.1
Eaton,1982-10,9.7
Eaton,1982-11,6.4
Eaton,1982-12,4.5
Eaton,1983-01,4.5
Eaton,1983-02,2.9
Eaton,1983-03,7.4
Eaton,1983-04,7.1
Eaton,1983-05,11.1
Eaton,1983-06,14.8
Eaton,1983-07,15.2
Eaton,1983-08,15.0
Eaton,1983-09,14.4
Eaton,1983-10,11.7
Eaton,1983-11,7.4
Eaton,1983-12,4.4
Eaton,1984-01,5.0
Eaton,1984-02,3.9
Eaton,1984-03,5.6
Eaton,1984-04,10.0
Eaton,1984-05,11.1
Eaton,1984-06,14.7
Eaton,1984-07,17.1
Eaton,1984-08,15.7
Eaton,1984-09,13.2
Eaton,1984-10,11.5
Eaton,1984-11,6.8
Eaton,1984-12,3.8
Eaton,1985-01,2.1
Eaton,1985-02,5.3
Eaton,1985-03,5.1
Eaton,1985-04,10.4
Eaton,1985-05,12.4
Eaton,1985-06,
Eaton,1985-07,16.9
Eaton,1985-08,16.5
Eaton,1985-09,14.3
Eaton,1985-10,9.3
Eaton,1985-11,7.4
Eaton,1985-12,6.0
Eaton,1986-01,3.9
Eaton,1986-02,4.8
Eaton,1986-03,7.6
Eaton,1986-04,9.1
Eaton,1986-05,14.4
Eaton,1986-06,12.8
Eaton,1986-07,15.9
Eaton,1986-08,12.8
Eaton,1986-09,14.9
Eaton,1986-10,11.0
Eaton,1986-11,9.4
Eaton,1986-12,4.1
Eaton,1987-01,1.3
Eaton,1987-02,5.1
Eaton,1987-03,4.2
Eaton,1987-04,7.3
Eaton,1987-05,12.2
Eaton,1987-06,15.7
Eaton,1987-07,15.6
Eaton,1987-08,15.9
Eaton,1987-09,11.7
Eaton,1987-10,13.0
Eaton,1987-11,7.3
Eaton,1987-12,4.9
Eaton,1988-01,4.9
Eaton,1988-02,5.1
Eaton,1988-03,6.9
Eaton,1988-04,8.8
Eaton,1988-05,12.9
Eaton,1988-06,16.4
Eaton,1988-07,18.6
Eaton,1988-08,16.7
Eaton,1988-09,14.8
Eaton,1988-10,12.1
Eaton,1988-11,9.1
Eaton,1988-12,6.0
Eaton,1989-01,4.0
Eaton,1989-02,4.1
Eaton,1989-03,7.8
Eaton,1989-04,9.9
Eaton,1989-05,13.1
Eaton,1989-06,20.1
Eaton,1989-07,18.4
Eaton,1989-08,17.9
Eaton,1989-09,15.1
Eaton,1989-10,11.0
Eaton,1989-11,9.8
Eaton,1989-12,5.8
Eaton,1990-01,4.3
Eaton,1990-02,5.8
Eaton,1990-03,7.8
Eaton,1990-04,10.1
Eaton,1990-05,13.0
Eaton,1990-06,18.3
Eaton,1990-07,18.0
Eaton,1990-08,15.6
Eaton,1990-09,15.5
Eaton,1990-10,11.8
Eaton,1990-11,8.8
Eaton,1990-12,6.2
Eaton,1991-01,4.5
Eaton,1991-02,7.3
Eaton,1991-03,7.3
Eaton,1991-04,10.2
Eaton,1991-05,14.6
Eaton,1991-06,15.3
Eaton,1991-07,18.4
Eaton,1991-08,16.7
Eaton,1991-09,16.2
Eaton,1991-10,10.6
Eaton,1991-11,9.0
Eaton,1991-12,3.8
Eaton,1992-01,3.7
Eaton,1992-02,4.8
Eaton,1992-03,7.3
Eaton,1992-04,12.3
Eaton,1992-05,15.4
Eaton,1992-06,14.2
Eaton,1992-07,16.1
Eaton,1992-08,18.5
Eaton,1992-09,15.6
Eaton,1992-10,10.2
Eaton,1992-11,9.1
Eaton,1992-12,4.3
Eaton,1993-01,3.4
Eaton,1993-02,3.2
Eaton,1993-03,6.4
Eaton,1993-04,12.5
Eaton,1993-05,13.7
Eaton,1993-06,15.7
Eaton,1993-07,20.4
Eaton,1993-08,16.3
Eaton,1993-09,14.7
Eaton,1993-10,11.5
Eaton,1993-11,9.1
Eaton,1993-12,5.5
Eaton,1994-01,6.1
Eaton,1994-02,4.6
Eaton,1994-03,7.4
Eaton,1994-04,10.2
Eaton,1994-05,12.1
Eaton,1994-06,14.7
Eaton,1994-07,17.1
Eaton,1994-08,14.4
Eaton,1994-09,15.1
Eaton,1994-10,12.0
Eaton,1994-11,8.8
Eaton,1994-12,5.7
Eaton,1995-01,4.6
Eaton,1995-02,4.5
Eaton,1995-03,7.4
Eaton,1995-04,7.6
Eaton,1995-05,14.1
Eaton,1995-06,14.6
Eaton,1995-07,17.7
Eaton,1995-08,16.3
Eaton,1995-09,14.5
Eaton,1995-10,10.9
Eaton,1995-11,
Eaton,1995-12,4.5
Eaton,1996-01,2.8
Eaton,1996-02,5.0
Eaton,1996-03,6.9
Eaton,1996-04,9.8
Eaton,1996-05,12.3
Eaton,1996-06,15.0
Eaton,1996-07,18.5
Eaton,1996-08,15.6
Eaton,1996-09,15.6
Eaton,1996-10,12.7
Eaton,1996-11,8.7
Eaton,1996-12,4.3
Eaton,1997-01,6.6
Eaton,1997-02,5.0
Eaton,1997-03,7.1
Eaton,1997-04,9.4
Eaton,1997-05,11.8
Eaton,1997-06,15.3
Eaton,1997-07,17.5
Eaton,1997-08,15.9
Eaton,1997-09,15.1
Eaton,1997-10,13.3
Eaton,1997-11,9.0
Eaton,1997-12,5.9
Eaton,1998-01,5.4
Eaton,1998-02,5.7
Eaton,1998-03,7.4
Eaton,1998-04,8.5
Eaton,1998-05,11.1
Eaton,1998-06,16.8
Eaton,1998-07,17.3
Eaton,1998-08,16.6
Eaton,1998-09,15.2
Eaton,1998-10,11.4
Eaton,1998-11,7.7
Eaton,1998-12,7.8
Eaton,1999-01,2.8
Eaton,1999-02,5.5
Eaton,1999-03,7.9
Eaton,1999-04,12.0
Eaton,1999-05,13.4
Eaton,1999-06,16.5
Eaton,1999-07,16.0
Eaton,1999-08,17.0
Eaton,1999-09,12.5
Eaton,1999-10,11.1
Eaton,1999-11,8.3
Eaton,1999-12,5.5
Frome,1980-01,3.9
Frome,1980-02,4.6
Frome,1980-03,5.5
Frome,1980-04,9.2
Frome,1980-05,13.3
Frome,1980-06,15.5
Frome,1980-07,18.4
Frome,1980-08,15.0
Frome,1980-09,14.5
Frome,1980-10,10.1
Frome,1980-11,6.7
Frome,1980-12,4.8
Frome,1981-01,3.8
Frome,1981-02,4.8
Frome,1981-03,6.5
Frome,1981-04,11.8
Frome,1981-05,13.3
Frome,1981-06,13.1
Frome,1981-07,16.9
Frome,1981-08,15.6
Frome,1981-09,13.4
Frome,1981-10,12.5
Frome,1981-11,7.3
Frome,1981-12,2.8
Frome,1982-01,3.9
Frome,1982-02,3.8
Frome,1982-03,4.7
Frome,1982-04,7.8
Frome,1982-05,11.9
Frome,1982-06,15.2
Frome,1982-07,16.0
Frome,1982-08,16.2
Frome,1982-09,16.5
Frome,1982-10,10.1
Frome,1982-11,6.7
Frome,1982-12,4.8
Frome,1983-01,4.9
Frome,1983-02,3.0
Frome,1983-03,7.9
Frome,1983-04,7.6
Frome,1983-05,10.8
Frome,1983-06,15.0
Frome,1983-07,15.3
Frome,1983-08,15.4
Frome,1983-09,14.7
Frome,1983-10,11.8
Frome,1983-11,8.1
Frome,1983-12,4.7
Frome,1984-01,5.3
Frome,1984-02,4.3
Frome,1984-03,5.7
Frome,1984-04,10.6
Frome,1984-05,11.4
Frome,1984-06,15.3
Frome,1984-07,17.5
Frome,1984-08,
Frome,1984-09,13.6
Frome,1984-10,11.7
Frome,1984-11,7.2
Frome,1984-12,4.4
Frome,1985-01,2.7
Frome,1985-02,5.7
Frome,1985-03,5.5
Frome,1985-04,10.6
Frome,1985-05,12.8
Frome,1985-06,14.7
Frome,1985-07,17.6
Frome,1985-08,16.4
Frome,1985-09,14.3
Frome,1985-10,9.4
Frome,1985-11,7.9
Frome,1985-12,6.2
Frome,1986-01,4.2
Frome,1986-02,5.1
Frome,1986-03,7.5
Frome,1986-04,9.7
Frome,1986-05,14.9
Frome,1986-06,13.2
Frome,1986-07,16.1
Frome,1986-08,13.1
Frome,1986-09,15.3
Frome,1986-10,11.0
Frome,1986-11,9.8
Frome,1986-12,4.6
Frome,1987-01,1.2
Frome,1987-02,5.6
Frome,1987-03,4.2
Frome,1987-04,7.6
Frome,1987-05,12.4
Frome,1987-06,15.9
Frome,1987-07,16.0
Frome,1987-08,16.4
Frome,1987-09,11.9
Frome,1987-10,13.4
Frome,1987-11,7.7
Frome,1987-12,5.3
Frome,1988-01,5.2
Frome,1988-02,5.1
Frome,1988-03,7.3
Frome,1988-04,9.2
Frome,1988-05,13.2
Frome,1988-06,16.8
Frome,1988-07,18.6
Frome,1988-08,16.9
Frome,1988-09,15.3
Frome,1988-10,12.6
Frome,1988-11,9.7
Frome,1988-12,6.4
Frome,1989-01,4.2
Frome,1989-02,4.3
Frome,1989-03,8.4
Frome,1989-04,10.6
Frome,1989-05,13.7
Frome,1989-06,20.2
Frome,1989-07,18.4
Frome,1989-08,18.1
Frome,1989-09,15.6
Frome,1989-10,10.9
Frome,1989-11,10.3
Frome,1989-12,6.2
Frome,1990-01,4.8
Frome,1990-02,6.3
Frome,1990-03,8.1
Frome,1990-04,10.5
Frome,1990-05,13.5
Frome,1990-06,18.5
Frome,1990-07,18.3
Frome,1990-08,15.8
Frome,1990-09,16.1
Frome,1990-10,12.7
Frome,1990-11,8.7
Frome,1990-12,6.7
Frome,1991-01,4.7
Frome,1991-02,7.6
Frome,1991-03,
Frome,1991-04,10.6
Frome,1991-05,14.8
Frome,1991-06,15.5
Frome,1991-07,18.7
Frome,1991-08,16.9
Frome,1991-09,16.8
Frome,1991-10,11.2
Frome,1991-11,9.4
Frome,1991-12,3.9
Frome,1992-01,4.1
Frome,1992-02,5.1
Frome,1992-03,7.7
Frome,1992-04,12.3
Frome,1992-05,15.6
Frome,1992-06,14.4
Frome,1992-07,16.7
Frome,1992-08,18.5
Frome,1992-09,15.8
Frome,1992-10,10.7
Frome,1992-11,9.2
Frome,1992-12,4.7
Frome,1993-01,3.7
Frome,1993-02,3.3
Frome,1993-03,6.8
Frome,1993-04,12.7
Frome,1993-05,13.9
Frome,1993-06,16.1
Frome,1993-07,20.5
Frome,1993-08,16.6
Frome,1993-09,15.0
Frome,1993-10,11.9
Frome,1993-11,9.3
Frome,1993-12,5.6
Frome,1994-01,6.3
Frome,1994-02,4.7
Frome,1994-03,7.7
Frome,1994-04,10.3
Frome,1994-05,12.6
Frome,1994-06,15.1
Frome,1994-07,17.4
Frome,1994-08,14.6
Frome,1994-09,15.0
Frome,1994-10,12.3
Frome,1994-11,9.1
Frome,1994-12,6.1
Frome,1995-01,5.1
Frome,1995-02,4.7
Frome,1995-03,7.7
Frome,1995-04,8.2
Frome,1995-05,14.5
Frome,1995-06,15.1
Frome,1995-07,17.9
Frome,1995-08,16.6
Frome,1995-09,14.8
Frome,1995-10,11.0
Frome,1995-11,10.7
Frome,1995-12,5.0
Frome,1996-01,3.2
Frome,1996-02,5.3
Frome,1996-03,7.2
Frome,1996-04,10.0
Frome,1996-05,12.1
Frome,1996-06,15.3
Frome,1996-07,18.9
Frome,1996-08,16.0
Frome,1996-09,16.2
Frome,1996-10,12.8
Frome,1996-11,9.0
Frome,1996-12,4.7
Frome,1997-01,7.1
Frome,1997-02,5.0
Frome,1997-03,7.0
Frome,1997-04,9.7
Frome,1997-05,12.6
Frome,1997-06,15.7
Frome,1997-07,17.8
Frome,1997-08,16.3
Frome,1997-09,15.4
Frome,1997-10,13.7
Frome,1997-11,9.4
Frome,1997-12,6.0
Frome,1998-01,6.0
Frome,1998-02,6.0
Frome,1998-03,8.1
Frome,1998-04,9.2
Frome,1998-05,11.3
Frome,1998-06,17.0
Frome,1998-07,17.5
Frome,1998-08,16.9
Frome,1998-09,15.5
Frome,1998-10,11.8
Frome,1998-11,8.0
Frome,1998-12,8.4
Frome,1999-01,3.1
Frome,1999-02,
Frome,1999-03,8.2
Frome,1999-04,12.3
Frome,1999-05,13.7
Frome,1999-06,17.1
Frome,1999-07,16.1
Frome,1999-08,17.3
Frome,1999-09,12.7
Frome,1999-10,11.3
Frome,1999-11,8.8
Frome,1999-12,5.9
