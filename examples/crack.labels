farfield 1 imin
farfield 1 jmin
farfield 1 jmax
farfield 1 kmin
farfield 1 kmax
farfield 2 imax
farfield 2 jmin
farfield 2 jmax
farfield 2 kmin
farfield 2 kmax
