
2491919565 1823 5 4 1725
