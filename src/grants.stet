// The part of an employee's settings that someone may act within.
import ./pointers { Pointer }

pub data Grant { branches: List<Pointer> }
