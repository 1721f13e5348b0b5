
825692638 1935 6 4 1770

