strip wide 40
strip narrow 24
strip thin 4.5
part wedge 0,0 40,0 0,30
part hook 0,0 9,4 8,7 5,4 -1,3  # It has a dent.
