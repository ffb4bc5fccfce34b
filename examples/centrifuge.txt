title: Centrifugal force
formula: RCF = 1.118e-5 * r * N^2

r: 5 to 20 cm, rotor radius
N: 1000 to 15000 rpm, speed
RCF: × g, relative force

example: r = 10, N = 3000
card: A6
