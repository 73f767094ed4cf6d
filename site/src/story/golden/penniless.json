{"edition":"third","seed":2,"moves":[{"order":"second"},"carry_on",{"order":"first"},"carry_on",{"spend":{"visit":"bruno"}},{"give":["purse","pim"]},{"plead":"second"},"carry_on","keep_quiet","carry_on",{"spend":{"visit":"pim"}},{"give":["megaphone","kit"]},{"plead":"third"},"carry_on",{"order":"third"},"carry_on",{"spend":{"visit":"renata"}},{"give":["hiring","kit"]},"keep_quiet","carry_on","keep_quiet","carry_on",{"spend":{"visit":"pim"}},{"give":["safety","pim"]},{"order":"third"},"carry_on",{"advise":"first"},"carry_on",{"spend":{"visit":"bruno"}},{"give":["route","zofia"]},{"order":"second"},"carry_on","keep_quiet","carry_on",{"spend":{"visit":"kit"}},{"give":["bill","renata"]},"keep_quiet","carry_on","keep_quiet","carry_on",{"spend":{"visit":"zofia"}},{"give":["animals","renata"]},{"plead":"second"},"carry_on",{"plead":"first"},"carry_on",{"spend":{"visit":"zofia"}},{"give":["tent","zofia"]}]}
