find: 4 copies in 3 bodies, 200 bytes saved
  body 1: find<User> = find<File>
  body 2: find<Job>
  body 3: find<Tag>

swap: 3 copies in 2 bodies, 90 bytes saved
  body 1: swap<User>
  body 2: swap<File> = swap<Job>

matches: 4 copies in 3 bodies, 60 bytes saved
  body 1: matches<User> = matches<File>
  body 2: matches<Job>
  body 3: matches<Tag>

total: 11 copies in 8 bodies, 350 bytes saved (1310 before, 960 after)
