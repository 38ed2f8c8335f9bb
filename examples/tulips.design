// Three tulips and a bee, digitized one flower at a time.
thread green  #2e8b3d
thread red    #d0283a
thread yellow #f2c218
thread black  #202020
thread white  #fafafa
thread brown  #6b4423

shape stem-1 green at 2,7
  ..S..
  ..#..
  #.#..
  ###.#
  .####
  ..##.
  ..#..
  ..E..
shape bloom-1 red at 2,3
  foundation
  #.#.#
  #####
  #####
  #####
  .SE#.
shape heart-1 yellow at 4,4
  S
  E

shape stem-2 green at 7,5
  ..E..
  ..#..
  ..#.#
  ..###
  #.##.
  ###..
  .##..
  ..#..
  ..#..
  ..S..
shape bloom-2 yellow at 7,1
  foundation white
  #.#.#
  #####
  #####
  #####
  .SE#.
shape heart-2 red at 9,2
  S
  E

shape stem-3 green at 12,8
  ..E..
  ..#.#
  #.###
  ####.
  .##..
  ..#..
  ..S..
shape bloom-3 red at 12,4
  foundation
  #.#.#
  #####
  #####
  #####
  .SE#.
shape heart-3 yellow at 14,5
  S
  E

shape wings white at 14,0
  SE
shape bee yellow at 13,1
  S##E
shape stripes black at 14,1
  S.E

shape soil brown at 1,14
  foundation
  S################
  .##############E.
