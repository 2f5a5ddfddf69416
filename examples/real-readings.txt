[premix 1]
clear base: 2 x 300 g on fine
clear base: 196 g on fine
czerń: 4 g on fine

[pot]
clear base: 130 g on fine
żółć: 95 g on fine
błękit: 21 g on fine
