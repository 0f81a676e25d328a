underlying,close
ACME,150.01
BOLT,42.00
