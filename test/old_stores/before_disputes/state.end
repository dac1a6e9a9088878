
1429097029 5767 13 2 2898
