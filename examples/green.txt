# Poster green
clear base: 55 within 2% base
żółć: 38 within 1%
błękit: 6.985 within 1%
czerń: 0.015 within 2%
