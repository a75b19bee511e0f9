// The paths that an employee keeps back from every session.
import server/store
import ./pointers { Pointer }

pub data Secrets { paths: List<Pointer> = [] }

pub Secrets is store.Row
