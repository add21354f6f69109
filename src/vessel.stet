// A planner's own vessel, as it's sent and as it's kept.
import error
import json { Json }
import ./stack { DeckHeight, ForceLimit, Metres, Particulars, RollAngle, RollRadius, RowOffset }

pub type VesselName = Text
  where 1 <= it.size <= 40 and it.bytes.all(c => c is 'a'..='z' | '0'..='9' | '-'),
    "must be 1 to 40 lower-case letters, digits and hyphens"

// Returns the words above. A `where` can't take them from a constant, so this reads a bad name.
pub fn name_rule() -> error.Sentence {
  _ = json.decode<VesselName>(`""`) catch refusal { return refusal.reason_as_sentence() }
  panic("a name can't be empty")
}

pub type Revision = Int where it >= 1
pub type Breadth = Metres where 5 <= it <= 100
pub type BayNumber = Int where 1 <= it <= 999

pub data Bay is Json {
  bay: BayNumber,
  deck_height_m: DeckHeight,
  racking_limit_kn: ForceLimit,
  corner_pull_limit_kn: ForceLimit,
}

pub type Bays = List<Bay>
  where 1 <= it.size <= 100 and Set.of(it.map(each => each.bay)).size == it.size,
    "must have 1 to 100 bays, with no bay repeated"

pub type RisingBays = List<Bay> where every at in 1..it.size { it[at - 1].bay < it[at].bay }

pub type RevisionSeen = Int where it >= 0  // 0 for a new vessel

// What a planner sends to file or revise a vessel. A figure's name, here or in a Bay, has to end in
// one of the `units` in figures.stet.
pub data Filing is Json {
  replaces: RevisionSeen,
  roll_degrees: RollAngle,
  roll_radius_m: RollRadius,
  breadth_m: Breadth,
  bays: Bays,
}

pub data Vessel is Json {
  name: VesselName,
  revision: Revision,
  roll_degrees: RollAngle,
  roll_radius_m: RollRadius,
  breadth_m: Breadth,
  bays: RisingBays,
}

pub fn Filing.as_vessel(self, name: VesselName, revision: Revision) -> Vessel {
  claim result.name == name and result.revision == revision and result.breadth_m == @breadth_m
  claim result.roll_degrees == @roll_degrees and result.roll_radius_m == @roll_radius_m
  claim is_permutation(result.bays, @bays)

  Vessel {
    name,
    revision,
    roll_degrees: @roll_degrees,
    roll_radius_m: @roll_radius_m,
    breadth_m: @breadth_m,
    bays: @bays.sorted_by(each => each.bay),
  }
}

// Returns none if the vessel has no such bay.
pub fn Vessel.particulars(self, number: BayNumber) -> Particulars? {
  claim (result is none) == not @bays.any(each => each.bay == number)
  claim if result is some(particulars) {
    every own in @bays {
      if own.bay == number { are_those_of(particulars, self, own) }
    }
  }

  found = try @bays.first_where(each => each.bay == number)
  Particulars {
    roll_degrees: @roll_degrees,
    roll_radius_m: @roll_radius_m,
    deck_height_m: found.deck_height_m,
    racking_limit_kn: found.racking_limit_kn,
    corner_pull_limit_kn: found.corner_pull_limit_kn,
  }
}

pub fn Vessel.has_row(self, row_offset_m: RowOffset) -> Bool {
  row_offset_m.abs() * 2 <= @breadth_m
}

pub spec fn are_those_of(particulars: Particulars, vessel: Vessel, bay: Bay) -> Bool {
  particulars.roll_degrees == vessel.roll_degrees
    and particulars.roll_radius_m == vessel.roll_radius_m
    and particulars.deck_height_m == bay.deck_height_m
    and particulars.racking_limit_kn == bay.racking_limit_kn
    and particulars.corner_pull_limit_kn == bay.corner_pull_limit_kn
}
