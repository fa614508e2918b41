// A time zone's rules as the server has them. They're sent to the page, since a browser's own may
// be older or newer, and so may those of the release that an open tab came from.
import zone { LocalTime, Zone }
import ./spans { Minute, moment_of }

// It's sent as its TZif file, which is parsed just once, as it arrives.
pub type ZoneRules { file: List<u8>, zone: Zone }

pub fn ZoneRules.read(take file: List<u8>) -> ZoneRules? {
  parsed = try zone.parse_tzif(file)
  ZoneRules { file, zone: parsed }
}

pub ZoneRules is StandIn {
  is_lossless = true

  fn stand_in(self) -> List<u8> { @file }
  fn from_stand_in(take file: List<u8>) -> ZoneRules? { ZoneRules.read(file) }
}

// What the zone's calendars and clocks show.
pub fn ZoneRules.at(self, minute: Minute) -> LocalTime { @zone.to_local(moment_of(minute)) }
