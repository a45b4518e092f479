
3096162664 16543 22 2 5589
