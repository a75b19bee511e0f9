// A session lends some branches of an employee's settings to one technician, for one ticket.
import json { Json }
import ./grants { Grant }
import ./pointers { Pointer }
import ./tickets { Person, Remark }

pub type Reason =
  | expired
  | ended_by_employee
  | ended_by_technician
  | ticket_closed
  | ticket_reassigned
  | technician_left

pub data Ending is Json { at: Moment, reason: Reason }

pub data Answer is Json { at: Moment, approved: Bool }

// A technician's request for more branches.
pub data AccessRequest {
  branches: List<Pointer>,
  reason: Remark,
  asked_at: Moment,
  answer: Answer? = none,
}

pub const max_requests = 20

pub data Session {
  ticket: Text,
  employee: Person,
  technician: Person,
  grant: Grant,
  opened_at: Moment,
  expires_at: Moment,
  ending: Ending? = none,  // An expiry or a departure is saved here late: ask `State.ending_of`.
  requests: List<AccessRequest> = [],  // Only earlier releases put any here: see requests.stet.
  receipt_size: Int = 0,
  stint: Int = 0,  // The technician's when it was opened, as in `State.stint_of`.
}
