{"edition":"third","seed":359800,"moves":[{"order":"first"},"carry_on",{"order":"second"},"carry_on",{"spend":{"visit":"odile"}},{"give":["animals","zofia"]},"keep_quiet","carry_on",{"order":"second"},"carry_on",{"spend":{"visit":"pim"}},{"give":["hiring","renata"]},{"order":"second"},"carry_on",{"order":"third"},"carry_on",{"spend":{"visit":"odile"}},{"give":["megaphone","odile"]},{"order":"first"},"carry_on",{"order":"first"},"carry_on",{"spend":{"visit":"bruno"}},{"give":["purse","odile"]},{"order":"third"},"carry_on",{"order":"third"},"carry_on",{"spend":{"visit":"kit"}},{"give":["route","bruno"]},{"order":"second"},"carry_on",{"plead":"second"},"carry_on",{"spend":{"visit":"kit"}},{"give":["tent","bruno"]},"keep_quiet","carry_on",{"plead":"second"},"carry_on",{"spend":{"visit":"odile"}},{"give":["safety","odile"]},"keep_quiet","carry_on","keep_quiet","carry_on",{"spend":{"visit":"zofia"}},{"give":["bill","pim"]}]}
