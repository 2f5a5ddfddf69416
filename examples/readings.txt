[premix 1]
clear base: 9.9 g
czerń: 0.1 g

[pot]
clear base: 133.7 g
żółć: 95 g
błękit: 21.3 g
