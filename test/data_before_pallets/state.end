
182917606 8408 21 2 5153
