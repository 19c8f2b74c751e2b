// Why a request was refused. The client gets "err" and the case's name.
pub type Refusal =
  | unknown_command
  | usage       // The command has the wrong words after it.
  | bad_number  // A number is malformed or out of range.
  | no_such_source
  | no_such_generator
  | no_such_load
  | no_fuel
  | not_live  // The source has no power to give.
  | speed_mismatch
  | phase_mismatch
  | overlap   // The blackout overlaps or touches one that's booked.
  | too_many  // The timetable is full.
  | no_such_booking
  | automatic  // The controller is on, and the breakers and trims are its to work.
