# The numbers that the first edition is played with, which ../pinned.tests holds the story to.
# Each plan is: its powers, with the lead first | its aims | cash, renown and spirits.

# A stowaway
hiring purse | generosity tradition | -2 1 2
bill safety | daring thrift | 1 1 -1
hiring | caution novelty | 0 -1 1
deadlock | -1 0 -1

# Kit has improved the cannon
safety bill | daring novelty | 0 3 -2
safety megaphone | caution thrift | 1 0 0
purse | generosity novelty | -1 0 1
deadlock | -1 0 -1

# Whose name goes on top?
bill megaphone | daring tradition | 1 2 -2
megaphone purse | novelty generosity | -1 0 2
bill | thrift caution | 1 -1 0
deadlock | 0 -1 -1

# The old grey is slowing down
animals purse | generosity caution | -2 0 3
animals bill | novelty thrift | 1 1 -1
animals | tradition daring | -1 1 0
deadlock | 0 -1 -1

# A critic is in the house
bill safety | daring novelty | -1 3 -1
megaphone purse | generosity tradition | -1 1 1
tent | caution thrift | 1 -1 0
deadlock | 0 -2 0

# Two roads
route safety | daring thrift | 2 0 -1
route tent | generosity tradition | -1 1 1
tent | caution tradition | -1 0 1
deadlock | -1 0 -1

# The king pole creaks
tent purse | novelty caution | -2 2 1
tent safety | tradition thrift | 1 0 0
megaphone | daring thrift | 1 1 -2
deadlock | 0 0 -2

# The riggers want a word
hiring purse | generosity novelty | -2 0 3
hiring bill | daring thrift | 0 1 0
hiring | tradition thrift | 2 0 -2
deadlock | -1 0 -1

# The goose has bitten the mayor
animals megaphone | daring novelty | 2 0 -1
megaphone bill | tradition generosity | -1 2 0
route | caution thrift | 0 -1 1
deadlock | -2 0 0

# A word from Pumphrey's Soap
purse animals | thrift novelty | 3 -1 -1
tent bill | daring novelty | 0 2 -1
megaphone | tradition generosity | -1 1 0
deadlock | 0 -1 -1

# Everyone has a cold
route purse | caution generosity | -2 0 3
hiring safety | novelty daring | 0 1 0
safety | tradition thrift | 2 0 -2
deadlock | -1 0 -1

# A wedding wants the tent
tent animals | generosity tradition | -2 1 2
safety tent | daring thrift | 2 1 -2
route | caution novelty | 0 0 0
deadlock | -1 -1 0

# They want to see it again
bill safety tent | daring novelty | 0 3 0
megaphone purse | thrift tradition | 2 0 -1
safety | caution generosity | -2 0 1
deadlock | -1 -2 -1

# The bridge is out
animals safety route | daring generosity | -1 3 1
tent route | novelty thrift | 2 0 -1
route | caution tradition | -1 0 0
deadlock | -2 -1 -1

# Nobody has a penny
purse tent megaphone | generosity tradition | -2 2 3
hiring purse | novelty generosity | -2 3 0
bill | thrift caution | 3 -1 -3
deadlock | -2 0 -2

# A gale is coming
tent safety route | caution novelty | 1 1 1
hiring tent | daring tradition | -2 3 0
safety | caution thrift | 0 -1 0
deadlock | -3 0 -1

# Grandioso's got here first
megaphone animals route | tradition daring | 1 2 0
hiring purse | generosity novelty | -3 2 2
route | thrift caution | 1 -2 0
deadlock | -1 -2 -1

# The Duchess wants the elephant
bill animals megaphone | tradition caution | 2 1 0
route animals | daring novelty | -1 0 2
animals | thrift tradition | 3 -1 -3
deadlock | -3 -1 0

# Fire in the night
bill tent safety | novelty thrift | 1 2 0
megaphone purse | generosity caution | -2 0 3
purse | tradition caution | -3 1 1
deadlock | -1 -1 -2

# Snow on the pass
route safety animals | daring generosity | 0 2 1
hiring route | caution tradition | -1 0 2
purse | thrift novelty | 2 -1 -2
deadlock | -2 0 -2

# Act one: The doors
tent purse megaphone | generosity novelty | -1 2 3
megaphone hiring | thrift tradition | 3 0 -1
safety | caution tradition | 1 -1 0
deadlock | -2 -1 -1

# Act two: The grand entry
route animals hiring | tradition daring | 1 3 0
animals bill | novelty thrift | 1 0 1
hiring | caution generosity | 0 -1 1
deadlock | 0 -2 -2

# Act three: The high trapeze
safety tent bill | caution novelty | 0 2 2
hiring safety | daring generosity | 0 3 -1
bill | caution thrift | 0 -1 1
deadlock | 0 -2 -2

# Act four: The teeterboard
bill route purse | daring tradition | 1 1 2
purse megaphone | thrift caution | 3 0 -1
animals | generosity novelty | -1 0 1
deadlock | -1 -1 -2
