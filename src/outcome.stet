// The ways that a run can end.

pub table Outcome         | exit_code: u8 {
  delivered               | 0
  delivered_with_warnings | 1
  not_started             | 2
  not_all_delivered       | 3
}

// Stops a run that has saved, sent and written nothing, because an option, a setting or an input
// can't be used, or the state can't be saved. Its outcome is `not_started`.
pub data Refusal { message: Text }
