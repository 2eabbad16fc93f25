// The files in the data folder.
import error
import io
import json { Json }
import markup
import ./allowance { SleepAfter, Usage }
import ./demos { Schedule }
import ./history { History, SavedHistory }
import ./minutes
import ./promise { Promise }
import ./weekly { Hours }

pub type Store { folder: Path }

pub fn Store.open(folder: Path) -> Store {
  io.make_folders(folder)
  Store { folder }
}

fn Store.schedule_path(self) -> Path { "{@folder}/demos.json" }

pub fn Store.schedule(self) -> Schedule {
  // Only a missing file means that nothing is reserved.
  claim if succeeds {
    (last io.read returned bytes
        and last json.decode_saved<Schedule>(source) returned saved
        and source == bytes
        and result == saved)
      or (io.read failed io.Error { reason: :missing, .. } and result.demos.is_empty())
  }

  claim before io.read(path, _) { path == @schedule_path() }

  load<Schedule>(@schedule_path()) else Schedule {}
}

// Returns what was saved. Commands that change the schedule at the same time take turns.
pub fn Store.change_schedule<E>(self, change: fn(edit Schedule) fails E) -> Schedule {
  update(@schedule_path(), Schedule {}, change)
}

fn Store.hours_path(self) -> Path { "{@folder}/hours.json" }

pub fn Store.hours(self) -> Hours {
  // Only a missing file means that no hours are set.
  claim if succeeds {
    (last io.read returned bytes
        and last json.decode_saved<Hours>(source) returned saved
        and source == bytes
        and result == saved)
      or (io.read failed io.Error { reason: :missing, .. } and result.entries.is_empty())
  }

  claim before io.read(path, _) { path == @hours_path() }

  load<Hours>(@hours_path()) else Hours {}
}

// Returns what was saved. Commands that change the hours at the same time take turns.
pub fn Store.change_hours<E>(self, change: fn(edit Hours) fails E) -> Hours {
  update(@hours_path(), Hours {}, change)
}

// Only one worker may use the folder. The system releases the lock however the process ends.
pub fn Store.lock_for_worker(self) -> io.Lock {
  io.lock("{@folder}/worker.lock", 0s) catch io.Error { reason: :busy, .. } {
    fail error.other("another worker is using {@folder.display()}")
  }
}

pub fn Store.usage(self) -> Usage? {
  // No command is given a report from the future, which would seem new for too long.
  claim if succeeds and result is some(usage) {
    last Clock.now returned date and usage.as_of <= date.seconds().floor_div(60) + 1
  }

  usage = try load<Usage>("{@folder}/usage.json")
  if usage.is_ahead_of(minutes.of(Clock.now())) {
    Log.line("can't use the saved usage report: it's ahead of this machine's clock")
    return none
  }

  usage
}

pub fn Store.save_usage(self, usage: Usage) { io.save("{@folder}/usage.json", json.encode(usage)) }

// A history or a promise from another setting is set aside as it's loaded, so nothing else has to
// ask.
pub fn Store.history(self, sleep_after: SleepAfter) -> History {
  saved = load<SavedHistory>("{@folder}/history.json") else return History(sleep_after)
  saved.under(sleep_after)
}

pub fn Store.save_history(self, take past: History) {
  io.save("{@folder}/history.json", json.encode(past.to_saved()))
}

// A plan can be made without it, so one that can't be read stops nothing.
pub fn Store.promise(self, sleep_after: SleepAfter) -> Promise {
  saved = load<Promise>("{@folder}/promise.json") catch e {
    Log.line("can't use the saved promise: {e}")
    none
  }

  saved?.under(sleep_after) else Promise { sleep_after }
}

pub fn Store.save_promise(self, made: Promise) {
  io.save("{@folder}/promise.json", json.encode(made))
}

pub fn Store.save_page(self, page: Html) {
  io.save("{@folder}/calendar.html", page.text(), durable: false)
}

fn load<T: Json + Owned>(path: Path) -> T? {
  bytes = io.read(path) catch io.Error { reason: :missing, .. } { return none }
  decode<T>(path, bytes)
}

// A missing file is taken to hold `empty`.
fn update<T: Json + Owned + Copy, E>(path: Path, empty: T, change: fn(edit T) fails E) -> T {
  var value = copy empty
  io.update(path, saved => {
    claim if succeeds { json.spells(result, value) }

    value = if saved is some(bytes) { decode<T>(path, bytes) } else { empty }
    change(edit value)
    json.encode(value).into_bytes()
  })

  value
}

fn decode<T: Json + Owned>(path: Path, bytes: [u8]) -> T {
  json.decode_saved<T>(bytes) catch e { fail error.other("{path.display()} is damaged: {e}") }
}
