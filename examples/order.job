margin 1.5
gap 2
strip narrow 27 200
strip bare 22.999
strip thin 8
count wedge 7
part tab 0,0 30,0 30,20 0,20
part wedge 0,0 40,0 0,30
part hook 0,0 9,4 8,7 5,4 -1,3
count hook 4
count tab 3
