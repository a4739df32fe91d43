
3857941654 21350 47 2 4810
