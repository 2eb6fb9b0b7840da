
32622361 6088 11 2 4332
