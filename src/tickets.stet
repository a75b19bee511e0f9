// Help desk tickets, and the people on them.

// A member of the service. Names never change, so a row can keep one beside the id.
pub data Person { id: Text, name: Text }

pub type Remark = Text where 1 <= it.size <= 1_000

pub data Ticket { employee: Person, subject: Remark, opened_at: Moment }
