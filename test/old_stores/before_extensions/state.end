
3869239788 5140 11 2 3313
