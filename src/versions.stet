// The two sides that `compare` works on.
import ./zones { Zone, Zones }

// The positions of the zone's two versions on the command line. The other files follow them.
pub const old_file = 0
pub const new_file = 1

pub data Versions { before: Zones = Zones(), after: Zones = Zones() }

// Each version is on its own side, and any other zone is on both.
pub fn Versions.add(edit self, take zone: Zone) {
  if zone.file == old_file {
    @before.add(zone)
  } else if zone.file == new_file {
    @after.add(zone)
  } else {
    @before.add(zone)
    @after.add(zone)
  }
}
