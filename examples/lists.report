find: 4 copies in 3 bodies, 200 bytes saved
  body 1: find<User> = find<File>
  body 2: find<Job>
  body 3: find<Tag>
  1 and 2 differ 1 call down: the offset of T.key is 8 in matches<User> but 16 in matches<Job>
  2 and 3 differ 1 call down: the offset of T.key is 16 in matches<Job> but 8 in matches<Tag>
  near match of 1, 2: pass the offset of T.key in matches (8, 16) to save up to 200 bytes

swap: 3 copies in 2 bodies, 90 bytes saved
  body 1: swap<User>
  body 2: swap<File> = swap<Job>
  1 and 2 differ: T has a pointer at 16 in swap<User> but not in swap<File>

matches: 4 copies in 3 bodies, 60 bytes saved
  body 1: matches<User> = matches<File>
  body 2: matches<Job>
  body 3: matches<Tag>
  1 and 2 differ: the offset of T.key is 8 in matches<User> but 16 in matches<Job>
  2 and 3 differ: the offset of T.key is 16 in matches<Job> but 8 in matches<Tag>
  near match of 1, 2: pass the offset of T.key in matches (8, 16) to save up to 60 bytes

total: 11 copies in 8 bodies, 350 bytes saved (1310 before, 960 after)
