{"edition":"third","seed":359800,"moves":[{"order":"second"},"carry_on",{"order":"first"},"carry_on",{"spend":{"visit":"zofia"}},{"give":["bill","zofia"]},{"order":"first"},"carry_on",{"order":"first"},"carry_on",{"spend":{"visit":"kit"}},{"give":["safety","kit"]},{"advise":"second"},"carry_on",{"advise":"third"},"carry_on",{"spend":{"visit":"zofia"}},{"give":["animals","renata"]},{"order":"second"},"carry_on",{"order":"first"},"carry_on",{"spend":{"visit":"renata"}},{"give":["megaphone","pim"]},{"advise":"second"},"carry_on",{"advise":"first"},"carry_on",{"spend":{"visit":"bruno"}},{"give":["tent","bruno"]},{"plead":"second"},"carry_on",{"plead":"first"},"carry_on",{"spend":{"visit":"renata"}},{"give":["hiring","odile"]},{"order":"third"},"carry_on",{"advise":"second"},"carry_on",{"spend":{"visit":"renata"}},{"give":["route","zofia"]},{"advise":"third"},"carry_on",{"advise":"first"},"carry_on",{"spend":{"visit":"pim"}},{"give":["purse","pim"]},{"part_with":"caution"},"carry_on","carry_on","carry_on","carry_on"]}
