// The kinds of people who use the service.

// `level` is the number that server/members saves as a member's role.
pub table Role | level: Int {
  customer     | 0
  technician   | 1
  admin        | 2
}

pub fn is_staff(level: Int) -> Bool { level >= Role.technician.level }
