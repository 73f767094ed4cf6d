{"edition":"third","seed":174219,"moves":[{"order":"second"},"carry_on",{"order":"first"},"carry_on",{"spend":{"visit":"pim"}},{"give":["megaphone","odile"]},{"order":"first"},"carry_on",{"order":"first"},"carry_on",{"spend":{"supper":["renata","zofia"]}},{"give":["bill","odile"]},"keep_quiet","carry_on","keep_quiet","carry_on",{"spend":{"visit":"kit"}},{"give":["hiring","zofia"]},{"advise":"second"},"carry_on",{"advise":"second"},"carry_on",{"spend":{"visit":"kit"}},{"give":["route","pim"]},"keep_quiet","refuse","carry_on",{"plead":"third"},"carry_on",{"spend":{"visit":"kit"}},{"give":["animals","bruno"]},"keep_quiet","carry_on","keep_quiet","carry_on",{"spend":{"visit":"zofia"}},{"give":["purse","pim"]},{"advise":"first"},"carry_on",{"advise":"second"},"consent","carry_on",{"spend":{"rehearsal":["four","first"]}},{"give":["tent","pim"]},{"advise":"second"},"carry_on",{"plead":"second"},"carry_on",{"spend":{"supper":["renata","kit"]}},{"give":["safety","renata"]},{"part_with":"thrift"},"carry_on","carry_on","carry_on"]}
