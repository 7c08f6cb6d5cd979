
1040789468 15233 29 2 3388
