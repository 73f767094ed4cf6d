{"edition":"third","seed":5,"moves":["keep_quiet","carry_on","keep_quiet","carry_on",{"spend":{"supper":["zofia","kit"]}},{"give":["hiring","kit"]},{"advise":"second"},"consent","carry_on",{"order":"second"},"carry_on",{"spend":{"visit":"kit"}},{"give":["route","odile"]},{"order":"second"},"carry_on","keep_quiet","carry_on",{"spend":{"rehearsal":["three","second"]}},{"give":["animals","pim"]},{"advise":"second"},"carry_on",{"order":"third"},"carry_on",{"spend":{"supper":["zofia","kit"]}},{"give":["megaphone","odile"]},"keep_quiet","carry_on","keep_quiet","carry_on",{"spend":{"supper":["pim","bruno"]}},{"give":["safety","kit"]},{"order":"second"},"carry_on",{"advise":"third"},"carry_on",{"spend":{"supper":["renata","bruno"]}},{"give":["bill","odile"]},{"order":"second"},"carry_on",{"advise":"first"},"carry_on",{"spend":{"supper":["renata","pim"]}},{"give":["purse","bruno"]},{"plead":"second"},"carry_on",{"advise":"second"},"carry_on",{"spend":{"supper":["pim","bruno"]}},{"give":["tent","pim"]}]}
