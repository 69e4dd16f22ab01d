ICE ROUTE BULLETIN 41 FOR POLAR TERN
PROCEED TO 78-15.2N 015-30.5E, THEN STEER 042
LEAD OPEN FROM 78-40.0N 016-05.0E TO 79-02.5N 017-11.0E
AVOID PRESSURE RIDGE NEAR 78-55.7N 016-48.3E

ICE ROUTE BULLETIN 42 FOR POLAR TERN
FAST ICE 9/10, THICKNESS 1.8 M, DRIFT 0.4 KT SW
HOLD AT 79-10.0N 018-00.0E UNTIL 0600 UTC
