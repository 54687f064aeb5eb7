
169776074 9303 6 3 8369
