
2840701866 5625 14 2 3835
