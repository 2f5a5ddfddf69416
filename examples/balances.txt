bench: step 1 g capacity 3000 g
fine: step 0.1 g capacity 300 g
