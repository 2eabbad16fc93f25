// The files in the data folder.
import error
import io
import json { Json }
import ./demos { Schedule }

pub type Store { folder: Path }

pub fn Store.open(folder: Path) -> Store {
  io.make_folders(folder)
  Store { folder }
}

// Commands that change the schedule at the same time take turns.
pub fn Store.change_schedule<E>(self, change: readonly fn(edit Schedule) fails E) {
  path: Path = "{@folder}/demos.json"
  io.update(path, saved => {
    var schedule = if saved is some(bytes) { decode<Schedule>(path, bytes) } else { Schedule {} }
    change(edit schedule)
    json.encode(schedule).into_bytes()
  })
}

fn decode<T: Json + Owned>(path: Path, bytes: [u8]) -> T {
  json.decode_saved<T>(bytes) catch e { fail error.other("{path.display()} is damaged: {e}") }
}
