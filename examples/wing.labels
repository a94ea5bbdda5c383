wing      1 jmin 3:7 1:1 1:3
farfield  1 jmax
outflow   1 imin
symmetry  1 kmin
symmetry  1 kmax

farfield  2 imin
farfield  2 imax
outflow   2 jmax
symmetry  2 kmin
farfield  2 kmax

# Block 2 only covers half of block 1's imax, and the other half has been forgotten.
