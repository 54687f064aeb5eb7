
3573005802 11385 29 2 4827
