Price of MURO: Muro de ladrillo de medio pie
Muro de ladrillo perforado, recibido con mortero de cemento, descontando huecos.

Code    Unit  Description                              Quantity  Price  Amount
MOOF    h     Oficial                                     0.550  21.45   11.80
MOPE    h     Ayudante                                    0.275  18.90    5.20
PLAD    u     Ladrillo perforado                         54.600   0.19   10.37
              (yield 52 × factor 1.05)
AMORT   m3    Mortero de cemento                          0.027  81.42    2.20
MO%AUX  %     Medios auxiliares                          2.500%  17.00    0.43
              (of the lines above that begin with MO)
              Sum                                                        30.00
              Indirect costs                                 3%  30.00    0.90
              Price per m2 in a chapter                                  30.90

Price of AMORT: Mortero de cemento
Code  Unit  Description                    Quantity   Price  Amount
MOPE  h     Ayudante                          1.700   18.90   32.13
PCEM  t     Cemento                           0.270  112.35   30.33
PARE  m3    Arena                             1.090   17.39   18.96
            Sum                                               81.42
            Price per m3 as an ingredient                     81.42
