{"edition":"second","seed":14,"moves":["keep_quiet","carry_on",{"order":"second"},"carry_on",{"spend":{"supper":["bruno","renata"]}},{"give":["hiring","zofia"]},"keep_quiet","refuse","consent","carry_on",{"order":"third"},"carry_on",{"spend":{"supper":["pim","renata"]}},{"give":["megaphone","odile"]},{"order":"third"},"carry_on",{"order":"third"},"carry_on",{"spend":{"supper":["odile","zofia"]}},{"give":["route","zofia"]},{"order":"first"},"carry_on",{"advise":"second"},"carry_on",{"spend":{"visit":"odile"}},{"give":["bill","bruno"]},"keep_quiet","carry_on",{"advise":"third"},"consent","carry_on",{"spend":{"supper":["bruno","zofia"]}},{"give":["purse","zofia"]},"keep_quiet","consent","carry_on",{"plead":"first"},"carry_on",{"spend":{"visit":"zofia"}},{"give":["tent","renata"]},{"order":"second"},"carry_on",{"advise":"third"},"carry_on",{"spend":{"visit":"pim"}},{"give":["safety","kit"]},{"advise":"second"},"carry_on",{"advise":"second"},"consent","carry_on",{"spend":{"supper":["bruno","odile"]}},{"give":["animals","renata"]},{"part_with":"tradition"},"carry_on","carry_on","carry_on","carry_on"]}
