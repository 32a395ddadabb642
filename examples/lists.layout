# Linked lists of four kinds of record.
type u32 size 4
type u64 size 8
type *User size 8 pointers 0
type *File size 8 pointers 0
type *Job size 8 pointers 0
type *Tag size 8 pointers 0

type User size 24 pointers 0 16
  field next *User at 0
  field key u64 at 8
  field home *File at 16

type File size 24 pointers 0
  field next *File at 0
  field key u64 at 8
  field length u64 at 16

type Job size 24 pointers 0
  field next *Job at 0
  field started u64 at 8
  field key u64 at 16

type Tag size 16 pointers 0
  field next *Tag at 0
  field key u32 at 8

routine find<T> bytes 200
  calls matches<T>
  reads T.next
  calls find<T.next.*>

routine matches<T> bytes 60
  reads T.key

routine swap<T> bytes 90
  copies T

use find<User>
use find<File>
use find<Job>
use find<Tag>
use swap<User>
use swap<File>
use swap<Job>
