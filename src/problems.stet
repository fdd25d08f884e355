// The one failure that a command reports to its user.

pub table Kind   | exit_code: u8 {
  broken         | 1
  unusable_input | 2
  over_budget    | 3
}

pub data Problem { kind: Kind = :unusable_input, message: Text }
