
578186905 6585 20 2 3834
