// What happens to people, as it's recorded for their diaries.
import ./program { DeskId, Program }
import ./time

pub data Entry { time: Int, person: Size, event: Event }

// What a process can wait for, apart from time.
pub type Cause = line(Size) | desk(bank: Size) | bags | family(reunion: Size) | condition

pub type Event =
  | arrived(party_size: Size)
  | paused(duration: Int)
  | noted(Text)
  | entered(area: Size?)
  | left
  | joined(line: Size, people_ahead: Int)
  | called(DeskId, waited: Int)
  | released(DeskId)
  | began_waiting(Cause)
  | finished_waiting(Cause, waited: Int)
  | gave_up(Cause, is_stalled: Bool, waited: Int)
  | split_up
  | regrouped(party_size: Size)
  | came_on_duty
  | opened(DeskId)
  | calls(leader: Text, party_size: Size)
  | closing(DeskId)
  | closed(DeskId)
  | went_off_duty

pub fn Cause.describe(self, program: Program) -> Text {
  match self {
    :line(line) => "line {program.lines[line]}"
    :desk(bank) => "a free {program.banks[bank].name} desk"
    :bags => "the bags"
    :condition => "the right moment"
    :family(_) => "the family"
  }
}

pub fn Event.describe(self, program: Program) -> Text {
  match self {
    :arrived(1) => "arrives"
    :arrived(party_size) => "arrives in a party of {party_size}"
    :paused(duration) => "spends {time.duration_text(duration)}"
    :noted(text) => "\"{text}\""
    :entered(some(area)) => "enters {program.areas[area]}"
    :entered(none) => "goes back to the open hall"
    :left => "leaves the hall"
    :joined(line, ahead) => "joins line {program.lines[line]}, with {ahead} ahead"
    :called(desk, waited) =>
      "is called to {program.desk_name(desk)} after {time.duration_text(waited)}"
    :released(desk) => "is done at {program.desk_name(desk)}"
    :began_waiting(:desk(bank)) => "asks for a free {program.banks[bank].name} desk"
    :began_waiting(cause) => "waits for {cause.describe(program)}"
    :finished_waiting(cause, waited) =>
      "is done waiting for {cause.describe(program)} after {time.duration_text(waited)}"
    :gave_up(cause, is_stalled, waited) => {
      why = if is_stalled { ", as it has stalled" } else { "" }
      "gives up on {cause.describe(program)} after {time.duration_text(waited)}{why}"
    }
    :split_up => "splits off from the family"
    :regrouped(1) => "goes on alone"
    :regrouped(party_size) => "goes on in a party of {party_size}"
    :came_on_duty => "comes on duty"
    :opened(desk) => "opens {program.desk_name(desk)}"
    :calls(leader, 1) => "calls {leader}"
    :calls(leader, party_size) => "calls {leader}, in a party of {party_size}"
    :closing(desk) => "stops calling, and stays to finish at {program.desk_name(desk)}"
    :closed(desk) => "closes {program.desk_name(desk)}"
    :went_off_duty => "goes off duty"
  }
}
