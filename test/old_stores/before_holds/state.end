
1742844248 8117 17 2 2844
