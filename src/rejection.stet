// Why a request was rejected. The client gets "ERR" and the case's name.
pub type Rejection =
  | unknown_command
  | bad_arguments  // There are too many or too few, or a keyword is wrong.
  | bad_watts
