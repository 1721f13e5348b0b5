// Why a command was refused. The tablet gets "ERR" and the case's name.
pub type Refusal =
  | bad_command    // There's no such command, or it has the wrong number of arguments.
  | bad_argument   // An argument is malformed or out of range.
  | unauthorized   // The first line wasn't HELLO with a known token.
  | key_reused     // The key belongs to a request for a different count or trench.
  | no_trench      // No range has been set aside for a trench of that name.
  | over_quota     // The tablet has as many leases as one may have.
  | exhausted      // Too few numbers are left.
  | no_lease       // This tablet has no lease with that key.
  | outside_block  // Some of the numbers to return aren't in that lease.
  | try_again      // The server can't answer now. A change may or may not have been saved.
