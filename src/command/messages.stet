// What a run tells its user on standard error.
import system

pub fn say(message: Str) {
  claim Log.line.calls.size == 1

  Log.line("sizeclass: {system.unquoted_line(message)}")
}

// Why a run ended early. Each reason gets a line of its own.
pub data Stop { exit_code: u8, reasons: List<Text> }

pub fn refusal(reason: Str) -> Stop { refusals([reason]) }

pub fn refusals(take reasons: List<Text>) -> Stop { Stop { exit_code: 2, reasons } }
