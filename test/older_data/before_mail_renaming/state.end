
3418109161 11705 13 3 6980
