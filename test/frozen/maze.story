== café0 -> stair1 crypt2 crypt3
The empty café. You almost miss a sleeping gull.
== stair1 -> kitchen4
The painted stair. You almost miss seven wet footprints.
== crypt2 -> library5 cellar13
The empty café. You almost miss a sleeping gull.
The crooked crypt. You almost miss a clock that runs backward.
== crypt3 -> stair6
The flooded crypt. You find a clock that runs backward.
Drip, drip, drip, drip, drip, drip, drip, drip, drip.
== kitchen4 -> crypt3 crypt7
The painted stair. You almost miss seven wet footprints.
== library5
The flooded library. You find half a loaf of bread.
== stair6 -> cellar8 stair39
The crooked stair. There is no sign of a rope ladder.
== crypt7 -> gallery9 bridge10
The painted crypt. You find a letter in green ink.
== cellar8
The cold cellar. Somebody has left a letter in green ink.
== gallery9 -> stair1 tower11 garden12
The crooked gallery. You almost miss seven wet footprints.
== bridge10 -> library26
The crooked bridge. Somebody has left an open sea chest.
Drip, drip, drip, drip, drip, drip.
== tower11 -> café0
The cold tower. You almost miss a rope ladder.
== garden12 -> crypt3 vault14 crypt15
The crooked garden. Somebody has left an open sea chest.
== cellar13
The empty café. You almost miss a sleeping gull.
The crooked crypt. You almost miss a clock that runs backward.
== vault14 -> chapel17
The painted vault. Somebody has left seven wet footprints.
== crypt15 -> bridge16
The painted crypt. You almost miss a letter in green ink.
== bridge16
The flooded bridge. You almost miss a letter in green ink.
== chapel17 -> kitchen18 library19 café20
The painted chapel. There is no sign of the keeper's torn coat.
Drip, drip, drip, drip, drip, drip, drip, drip, drip.
== kitchen18 -> garden12
The flooded kitchen. You step around a letter in green ink.
== library19 -> cellar13 garden21
The empty library. Somebody has left a sleeping gull.
== café20
The narrow café. You almost miss the keeper's torn coat.
== garden21 -> gallery9 stair22
The smoky garden. Somebody has left the ferry's bell.
== stair22 -> cellar23 café24
The smoky garden. Somebody has left the ferry's bell.
== cellar23 -> cellar25
The flooded cellar. There is no sign of half a loaf of bread.
== café24 -> tower11
The flooded café. You step around an open sea chest.
Drip, drip, drip, drip, drip, drip.
== cellar25 -> vault28
The cold cellar. You almost miss a map of the harbor.
== library26 -> crypt15 chapel27
The flooded library. You find the keeper's torn coat.
== chapel27 -> cellar8 stair29 crypt30
The narrow chapel. Somebody has left the keeper's torn coat.
== vault28
The empty vault. You step around a rope ladder.
== stair29 -> bridge31
The cold stair. You almost miss half a loaf of bread.
== crypt30
== bridge31 -> stair32 café33
The cold stair. You almost miss half a loaf of bread.
== stair32 -> gallery35
The painted stair. You find a letter in green ink.
== café33 -> tower11 garden34
The smoky café. Somebody has left a clock that runs backward.
== garden34 -> stair36
The narrow garden. There is no sign of a letter in green ink.
== gallery35 -> crypt15 garden37
The cold gallery. There is no sign of the ferry's bell.
== stair36 -> chapel38
The crooked stair. You find seven wet footprints.
== garden37
The painted garden. There is no sign of seven wet footprints.
== chapel38 -> cellar40 garden41
The painted chapel. You step around a clock that runs backward.
Drip, drip, drip, drip, drip, drip, drip, drip.
== stair39 -> kitchen42
The painted stair. You almost miss the keeper's torn coat.
== cellar40
The painted chapel. You step around a clock that runs backward.
Drip, drip, drip, drip, drip, drip, drip, drip.
== garden41 -> library44
The empty garden. You step around the keeper's torn coat.
== kitchen42 -> stair32 stair43
The narrow kitchen. Somebody has left an open sea chest.
== stair43
The cold stair. You almost miss a lantern with no oil.
== library44 -> bridge45 stair46
The painted library. There is no sign of the ferry's bell.
== bridge45 -> tower47 north south east
The flooded bridge. Somebody has left an open sea chest.
Drip, drip, drip, drip, drip, drip, drip, drip, drip.
== stair46
The smoky stair. You almost miss a clock that runs backward.
== tower47 -> library5
The silent tower. You almost miss seven wet footprints.
== north
A zigzag of 1,204 steps (uphill).
1: Daylight at last, and the quiet voices of fishermen mending nets.
== south
A zigzag of 1,204 steps (uphill)!
2: Daylight at last, and the quiet voices of fishermen mending nets.
== east -> north west
A zigzag of 1,204 steps (uphill);
Only the quiet voices of fishermen.
== west
Gulls.
