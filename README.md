# unload

Turns a nested moving inventory into an unloading list for each room. [FORMAT.md](FORMAT.md) defines
the inventory's format.
