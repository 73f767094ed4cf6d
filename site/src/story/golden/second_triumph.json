{"edition":"second","seed":9,"moves":[{"order":"first"},"carry_on",{"order":"first"},"carry_on",{"spend":{"visit":"odile"}},{"give":["safety","kit"]},{"order":"second"},"carry_on",{"order":"first"},"carry_on",{"spend":{"visit":"bruno"}},{"give":["bill","zofia"]},{"plead":"second"},"carry_on",{"order":"first"},"carry_on",{"spend":{"visit":"odile"}},{"give":["hiring","renata"]},{"order":"first"},"carry_on",{"order":"first"},"carry_on",{"spend":{"visit":"renata"}},{"give":["animals","odile"]},"keep_quiet","consent","carry_on",{"order":"first"},"carry_on",{"spend":{"visit":"renata"}},{"give":["route","bruno"]},"keep_quiet","consent","carry_on",{"plead":"first"},"carry_on",{"spend":{"visit":"zofia"}},{"give":["megaphone","pim"]},{"plead":"first"},"carry_on","keep_quiet","refuse","consent","carry_on",{"spend":{"visit":"renata"}},{"give":["tent","bruno"]},{"plead":"third"},"carry_on","keep_quiet","consent","carry_on",{"spend":{"visit":"pim"}},{"give":["purse","pim"]},{"part_with":"caution"},"carry_on","carry_on","carry_on","carry_on"]}
