// Who may do what. Everyone who's signed in may read all of the plant's records.
import json { Json }

// `rank` is what an account stores, so don't renumber it. It gives no rights by itself.
pub table Role | rank: Int {
  inspector    | 0
  monitor      | 1
  technician   | 2
  operator     | 3
  manager      | 4
  admin        | 5
}

pub Role is Json

pub type Duty = set_up | report_readings | correct_readings | calibrate | operate | file_reports

table Role.has(self, duty: Duty) -> Bool {
  :admin      | _                        => true
  :manager    | :set_up or :file_reports => true
  :operator   | :operate                 => true
  :technician | :report_readings or :correct_readings or :calibrate => true
  :monitor    | :report_readings         => true
  _           | _                        => false
}

pub fn Role.of_rank(rank: Int) -> Role? { Role.all.first_where(role => role.rank == rank) }

pub fn may(rank: Int, duty: Duty) -> Bool { Role.of_rank(rank) is some(role) and role.has(duty) }

// An inspector can't change what they inspect.
claim every duty: Duty { not may(Role.inspector.rank, duty) }
