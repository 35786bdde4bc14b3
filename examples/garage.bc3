~V|Example|FIEBDC-3/2016|By hand||ANSI|
~K|\2\2\3\2\2\2\2\EUR\|3|
~C|GARAJE##||Garaje|
~C|01#||Cimientos|
~C|02#||Fachadas|
~C|ZANJA|m3|Zanja excavada a mano|38.20|
~C|MURO|m2|Muro de ladrillo de medio pie|
~C|PUERTA|u|Puerta basculante|640|
~C|AMORT|m3|Mortero de cemento|
~C|MOOF|h|Oficial|21.45||1|
~C|MOPE|h|Ayudante|18.90||1|
~C|PLAD|u|Ladrillo perforado|0.19||3|
~C|PCEM|t|Cemento|112.35||3|
~C|PARE|m3|Arena|17.39||3|
~C|MO%AUX|%|Medios auxiliares|
~T|MURO|Muro de ladrillo perforado, recibido con mortero de cemento, descontando huecos.|
~D|GARAJE##|01\1\1\02\1\1\|
~D|01#|ZANJA\1\5.76\|
~D|02#|MURO\1\43.92\PUERTA\1\1\|
~D|MURO|MOOF\1\0.55\MOPE\1\0.275\PLAD\1.05\52\AMORT\1\0.027\MO%AUX\1\0.025\|
~D|AMORT|MOPE\1\1.7\PCEM\1\0.27\PARE\1\1.09\|
~M|01#\ZANJA|1\1\|5.76|\Lados\2\6\0.4\0.8\\Fondo\1\6\0.4\0.8\|
~M|02#\MURO|2\1\|43.92|\Lados\2\6\\2.7\\Frente y fondo\2\3.2\\2.7\1\Bruto\\\\\\Puerta\-1\2.4\\2.4\|
