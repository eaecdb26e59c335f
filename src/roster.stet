// The dispatcher's list of this morning's carriers.
import csv
import io

// The number that a handheld goes by on the radio. A set of them has to fit in a packet beside a
// block.
pub type HandheldId = Int where 0 <= it < number_count
pub const number_count = 1024

pub data Carrier { handheld: HandheldId, name: Text, leaves: Moment }
Carrier is csv.Csv

pub type RosterError = empty | repeated_handheld(HandheldId)

RosterError is Shown {
  fn text(self) -> LogLine {
    match self {
      :empty => "it lists no carriers"
      :repeated_handheld(id) => "handheld {id} is listed twice"
    }
  }
}

pub spec fn has_each_number_once(carriers: [Carrier]) -> Bool {
  carriers.all_distinct(carrier => carrier.handheld)
}

pub fn parse(text: Str) -> List<Carrier> {
  claim if succeeds { has_each_number_once(result) }

  carriers = csv.decode<Carrier>(text, ',')
  if carriers.is_empty() { fail RosterError.empty }

  var seen = Set<Int>()
  for carrier in carriers {
    if not seen.add(carrier.handheld) { fail RosterError.repeated_handheld(carrier.handheld) }
  }

  carriers
}

pub fn load(path: Path) -> List<Carrier> { parse(io.read_text(path)) }
