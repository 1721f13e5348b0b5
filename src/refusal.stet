// Why a command was refused. The tablet gets "ERR" and the case's name.
pub type Refusal =
  | bad_command   // There's no such command, or it has the wrong number of arguments.
  | bad_argument  // An argument is malformed or out of range.
  | key_reused    // The key belongs to a request for a different count.
  | exhausted     // Too few numbers are left.
