// Why a hygienist's request was refused. The reply is "ERR code: explanation".
pub table Rejection | explanation: Str {
  token             | "begin with AUTH and a hygienist's token"
  unknown           | "there's no such command"
  arguments         | "that command takes a different number of words"
  name              | "a name is 1 to 32 of a-z, 0-9, - and _"
  date              | "a date is written as 2027-01-31"
  far               | "that shift would end after the year 9999"
  far_week          | "that week would end after the year 9999"
  shift             | "a shift is times and areas in turn, as in 06:00 press 10:00 packing 14:00"
  long              | "a shift lasts 24 hours at most, so check the order of its times"
  pattern           | "a pattern has 1 to 56 days and no empty part, as in 5x 06:00 press 14:00 / 2x off"
  limit             | "a limit is 60 to 120 dB and an exchange rate is 2 to 10 dB, to one decimal place"
  level             | "a level is 0 to 200 dB, to one decimal place"
  no_limit          | "choose a limit and an exchange rate first, as in LIMIT 85 3"
  no_shift          | "that job has no shift that begins on that date"
  no_shift_in_week  | "that job or proposal has no shift that begins in that week"
  missing           | "that job has no such rota"
  missing_level     | "that area has no assumed level"
  stopping          | "the server is shutting down"
  full              | "there's no room for another job or rota"
  full_of_levels    | "there's no room for another area with an assumed level"
}

// Some refusals share another's code, and have an explanation of their own.
pub fn Rejection.code(self) -> Str {
  match self {
    :far_week => "far"
    :no_shift_in_week => "no_shift"
    :missing_level => "missing"
    :full_of_levels => "full"
    else => @name
  }
}
