
2468342815 7470 20 2 4330
