title: Buffer pH
formula: pH = pKa + log(A / HA)

pKa: 3 to 10
A: 0.01 to 1 M, base
HA: 0.01 to 1 M, acid

mark pKa: 4.76, acetate
mark pKa: 7.2, phosphate
mark pKa: 9.24, borate
mark pH: 7.4, blood
