// Parses a line into a request. README.md lists the commands.
import ./rejection { Rejection }
import ./units { Watts }

pub type Request = query(Query) | command(Command)

pub type Query = | limit

pub type Command = | set_limit(Watts)

pub fn parse(line: [u8]) -> Request {
  text = line.utf8() else fail Rejection.unknown_command
  match text.words().list() {
    ["LIMIT"] => :query(:limit)
    ["LIMIT", watts] => :command(:set_limit(parse_watts(watts)))
    [word, ..] if is_command(word) => fail Rejection.bad_arguments
    else => fail Rejection.unknown_command
  }
}

fn is_command(word: Str) -> Bool { word is "LIMIT" }

fn parse_watts(word: Str) -> Watts {
  number = word.parse_digits(10) else fail Rejection.bad_watts
  Watts.of(number) else fail Rejection.bad_watts
}
