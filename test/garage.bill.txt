Bill of quantities for GARAJE: Garaje

Chapter 01: Cimientos
Code   Unit  Description            Quantity  Price  Amount
ZANJA  m3    Zanja excavada a mano     5.760  39.35  226.66
             Total of 01                             226.66

Chapter 02: Fachadas
Code    Unit  Description                    Quantity   Price    Amount
MURO    m2    Muro de ladrillo de medio pie    43.920   30.90  1,357.13
PUERTA  u     Puerta basculante                 1.000  659.20    659.20
              Total of 02                                      2,016.33

Summary
Code  Unit  Description  Quantity     Price    Amount
01          Cimientos       1.000    226.66    226.66
02          Fachadas        1.000  2,016.33  2,016.33
            TOTAL (EUR)                      2,242.99

The items' prices include 3% of indirect costs.
