// A session lends some branches of an employee's settings to one technician, for one ticket.
import json { Json }
import ./grants { Grant }
import ./pointers { Pointer }
import ./tickets { Person, Remark }

pub type Reason =
  | expired
  | ended_by_employee
  | ended_by_technician
  | ticket_closed
  | ticket_reassigned
  | technician_left

pub data Ending is Json { at: Moment, reason: Reason }

pub data Answer is Json { at: Moment, approved: Bool }

// A technician's request for more branches.
pub data AccessRequest {
  branches: List<Pointer>,
  reason: Remark,
  asked_at: Moment,
  answer: Answer? = none,
}

pub const max_requests = 20

pub data Session {
  ticket: Text,
  employee: Person,
  technician: Person,
  grant: Grant,
  opened_at: Moment,
  expires_at: Moment,
  ending: Ending? = none,  // An expiry is saved a little late, so ask `ending_by`.
  requests: List<AccessRequest> = [],
  receipt_size: Int = 0,
}

// Returns how the session ended, or none if it's still live.
pub fn Session.ending_by(self, now: Moment) -> Ending? {
  if @ending is none and now >= @expires_at { return Ending { at: @expires_at, reason: :expired } }
  @ending
}

pub fn Session.is_live(self, now: Moment) -> Bool {
  claim result == (@ending is none and now < @expires_at)

  @ending_by(now) is none
}

// A session that's already over keeps the reason that came first.
pub fn Session.end(edit self, reason: Reason, now: Moment) {
  @ending = @ending_by(now) else Ending { at: now, reason }
}

// Returns whether each request that the session had `before` is still there, for the same branches.
pub fn Session.keeps_requests_of(self, before: Session) -> Bool {
  claim if identical(@requests, before.requests) { result }

  every i, asked in before.requests { @requests.get(i)?.branches == asked.branches }
}
