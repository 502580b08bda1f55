// What happens to people, as it's recorded for their diaries.
import ./time

pub data Entry { time: Int, person: Size, event: Event }

pub type Event = arrived(party_size: Size) | paused(duration: Int) | noted(Text) | left

pub fn Event.describe(self) -> Text {
  match self {
    :arrived(1) => "arrives"
    :arrived(party_size) => "arrives in a party of {party_size}"
    :paused(duration) => "spends {time.duration_text(duration)}"
    :noted(text) => "\"{text}\""
    :left => "leaves the hall"
  }
}
