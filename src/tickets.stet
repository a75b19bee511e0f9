// Help desk tickets, and the people on them.

// A member of the service. Names never change, so a row can keep one beside the id.
pub data Person { id: Text, name: Text }

pub type Remark = Text where 1 <= it.size <= 1_000

pub data Ticket {
  employee: Person,
  subject: Remark,
  opened_at: Moment,
  technician: Person? = none,
  closed_at: Moment? = none,
  session: Text? = none,  // The latest one. All of the others have ended.
}

pub fn Ticket.is_open(self) -> Bool { @closed_at is none }

pub fn Ticket.is_assigned_to(self, member_id: Str) -> Bool {
  @technician is some(technician) and technician.id == member_id
}
