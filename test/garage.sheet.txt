Measurement of MURO, line 1 of 02
Comment         Count  Length  Width  Height  Partial  Total
Lados            2.00    6.00           2.70    32.40
Frente y fondo   2.00    3.20           2.70    17.28
Subtotal Bruto                                         49.68
Puerta          -1.00    2.40           2.40    -5.76
Total                                                  43.92
