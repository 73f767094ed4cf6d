{"edition":"third","seed":359800,"moves":["keep_quiet","carry_on","keep_quiet","carry_on",{"spend":{"visit":"zofia"}},{"give":["safety","kit"]},"keep_quiet","refuse","carry_on","keep_quiet","carry_on",{"spend":{"visit":"kit"}},{"give":["purse","odile"]},"keep_quiet","refuse","refuse","carry_on","keep_quiet","carry_on",{"spend":{"visit":"kit"}},{"give":["megaphone","zofia"]},"keep_quiet","refuse","carry_on","keep_quiet","carry_on",{"spend":{"rehearsal":["three","second"]}},{"give":["bill","bruno"]},"keep_quiet","carry_on","keep_quiet","refuse","carry_on",{"spend":{"rehearsal":["four","third"]}},{"give":["hiring","zofia"]},"keep_quiet","carry_on","keep_quiet","carry_on",{"spend":{"rehearsal":["two","third"]}},{"give":["route","kit"]},"keep_quiet","carry_on","keep_quiet","carry_on",{"spend":{"visit":"odile"}},{"give":["animals","zofia"]},"keep_quiet","carry_on","keep_quiet","carry_on",{"spend":{"rehearsal":["one","first"]}},{"give":["tent","zofia"]},{"part_with":"novelty"},"carry_on","carry_on","carry_on","carry_on"]}
