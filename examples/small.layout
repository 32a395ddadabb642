type u64 size 8

type User size 16
  field id u64 at 0
type File size 32
  field id u64 at 0
type Job size 16
  field id u64 at 8

routine hash<T> bytes 100
  reads T.id

use hash<User>
use hash<File>
use hash<Job>
