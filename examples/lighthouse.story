== harbor -> cliff tavern
Fog sits on the harbor, and the lighthouse on the point has gone dark. Somewhere
past the breakwater, the night ferry is sounding its horn.
  1. Take the cliff path.
  2. Ask at the tavern.
== cliff -> door harbor
The cliff path is slick with spray. Halfway up you find a brass key on a loop of
red string, still warm, as if the keeper had dropped it a moment ago.
  1. Go on to the lighthouse.
  2. Turn back to the harbor.
== tavern -> door harbor
Nobody in the tavern has seen the keeper since noon. The landlady hands you a
brass key on a loop of red string, still warm, and will not say how she got it.
  1. Go on to the lighthouse.
  2. Turn back to the harbor.
== door -> lamp bell
The key turns. Inside, one stair climbs to the lamp, and another goes down to the
fog bell. Past the breakwater, the night ferry is sounding its horn.
  1. Climb to the lamp.
  2. Go down to the fog bell.
== lamp
You strike your last match, and the lamp throws its beam across the water. Slowly
the ferry swings away from the rocks, and comes home with every soul on board.
The keeper is the first to step ashore.
== bell
You haul on the rope until your hands bleed, and the bell rolls across the water.
Slowly the ferry swings away from the rocks, and comes home with every soul on
board. The keeper is the first to step ashore.
