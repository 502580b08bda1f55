// The report on one day.
import /src/engine/simulation { Day, Ending }
import /src/program { Program }
import /src/time

pub fn text(_program: Program, day: Day) -> Text { summary(day) }

table reason(ending: Ending) -> Str {
  :emptied     => "when the last traveler left"
  :stopped     => "when the scripts say to stop"
  :stuck       => "when nothing more could happen"
  :out_of_time => "a day after the last arrival"
}

fn summary(day: Day) -> Text {
  census = day.census
  """
    From {time.to_minute(day.start)} to {time.to_minute(day.end)}, {reason(day.ending)}.
    {census.arrivals} arrived = {census.departures} left + {census.inside} still in the hall

    """
}
