
3450984885 7863 19 2 4683
