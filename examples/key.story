== harbor -> cliff tavern
Fog sits on the harbor.
== cliff -> door harbor
On the path you find a brass key on a loop of red string.
== tavern -> door
The landlady hands you a brass key on a loop of red string.
== door
The key turns. The end.
