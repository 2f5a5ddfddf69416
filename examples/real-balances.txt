bench: step 1 g capacity 3000 g error 1 g
fine: step 0.1 g capacity 300 g error 0.05 g
