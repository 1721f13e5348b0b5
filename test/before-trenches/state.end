
3525482175 1600 5 3 1517
