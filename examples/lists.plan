find: 3 bodies to 2, 180 bytes saved
  pass the offset of T.key in matches
    8: find<User> = find<File>
    16: find<Job>

matches: 3 bodies to 2, 40 bytes saved
  pass the offset of T.key in matches
    8: matches<User> = matches<File>
    16: matches<Job>

total: 8 bodies to 6, 220 bytes saved (960 before, 740 after)
