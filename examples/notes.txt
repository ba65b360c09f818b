              ________
             / 2
    -b +/- \/ b  - 4ac
x = ------------------
           2a

     (      r  )n
A = P( 1 + --- )
     (     100 )

 n   2   n(n + 1)(2n + 1)
 ∑  k  = ----------------
k=1             6

      sin x
lim   ----- = 1
x->0    x

 1
 /  2      1
 | x  dx = -
 /         3
 0

| a b |
| c d | = ad - bc

n         n!
 C  = ----------
  r   r!(n - r)!

          "distance"
"speed" = ----------
            "time"
