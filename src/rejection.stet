// Why a request was rejected. The client gets "ERR" and the case's name. README.md lists each one.
pub type Rejection =
  | unknown_command
  | forbidden      // An appliance may act only on its own job.
  | bad_arguments  // There are too many or too few, or a keyword is wrong.
  | bad_watts
  | bad_energy
  | bad_time  // It isn't RFC 3339, or it's a start that falls partway through an interval.
  | bad_step  // It isn't WATTSxMINUTES, for a whole number of intervals.
  | too_long  // The steps, or the energy at its most power, take more time than is allowed.
  | too_far   // The forecast reaches past the horizon.
  | bad_name
  | no_such_job
  | not_flexible
  | already_queued  // That appliance already has a job.
  | queue_full
  | already_released  // It conflicts with a run that an appliance has been given permission for.
  | no_permission     // That start was never offered, or its offer has lapsed.
  | not_started
  | charge_changed  // The job's total was raised, and there has been no ASK for it since.
