// The settings that every command shares.
import settings
import system
import zone { Zone }
import ./allowance { SleepAfter }
import ./store { Store }

pub data Config { store: Store, zone: Zone, sleep_after: SleepAfter }

pub fn load() -> Config {
  sleep_after = settings.int("SLEEP_AFTER_MINUTES", 5, 1440) else 15
  local = zone.local(system.time_zone())
  Config { store: Store.open(settings.path("DATA") else "data"), zone: local, sleep_after }
}
