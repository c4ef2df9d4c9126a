# A small move
crate C1 | room = Kitchen | gross = 42.5 kg
  carton Pans | empty = 0.4 kg
    item Skillet | weight = 2.1 kg
  item Lamp | room = Study | weight = 2 kg
carton Books | room = Study | empty = 0.5 kg
  item Atlas | weight = 3 kg
  item Diary
item Bicycle | weight = 11 kg
