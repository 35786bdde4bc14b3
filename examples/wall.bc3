~C|JOB##||Garden wall|
~C|WALL|m2|Brick wall|
~C|GATE|u|Gate|200|
~C|MASON|h|Mason|20||1|
~C|BRICK|u|Brick|0.20||3|
~D|JOB|WALL\1\10\GATE\1\1\|
~D|WALL|MASON\1\0.5\BRICK\1\50\|
