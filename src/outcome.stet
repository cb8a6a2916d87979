// How the station's work on a unit ends.
import ./protocol { Chip, SelfTest, Serial }

// Where a unit can fail, in order. The countdown isn't here, since a miss is the station's fault.
pub table Stage | title: Str {
  rom           | "boot ROM"
  memory        | "memory check"
  loader        | "firmware loader"
  self_test     | "self-test"
  serial_write  | "serial number write"
  serial_check  | "serial number check"
}

pub type Fault =
  | hang
  | restart_loop
  | failed_test(SelfTest)
  | number_lost
  | foreign_number
  | too_slow

// A unit is `unnumbered` if it passed its tests, but the day's list had run out.
pub type Verdict = passed(Serial) | failed(Stage, Fault) | unnumbered

// `chip` is none if the unit never got its ID across.
pub data Outcome { chip: Chip?, verdict: Verdict, missed_countdowns: Int }

pub fn Outcome.description(self) -> Text {
  unit = "unit {@chip else "unknown"}"
  match @verdict {
    :passed(serial) => "PASS {unit} is {serial}"
    :failed(stage, fault) => "FAIL {unit} at the {stage.title}: {fault.description()}"
    :unnumbered => "HOLD {unit} is good, but the day's list has run out"
  }
}

pub fn Fault.description(self) -> Text {
  match self {
    :hang => "went silent"
    :restart_loop => "restart loop"
    :failed_test(which) => "the {which} test failed"
    :number_lost => "the number didn't stick"
    :foreign_number => "it arrived with a number from elsewhere"
    :too_slow => "too slow"
  }
}
