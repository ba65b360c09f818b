QUADRATIC EQUATIONS

       2
Solve x  = 9 (since x > 0),
and check it.
x = 3
