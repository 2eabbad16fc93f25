// A month of two days, long ago, for scenes that compare a whole calendar. Its files are written
// out as earlier versions saved them.
import server/scenarios { write_file }
import ../terms { counts_warning }

pub fn write_usage() {
  write_file(
    "data/usage.json",
    `{"month": {"start": 29013120, "end": 29016000}, "as_of": 29015280, "allowance": 600, "used": 90}`,
  )
}

// There was one slow start, and the counts stopped at noon on the first day.
pub fn write_history() {
  write_file(
    "data/history.json",
    `{"counted_until": 29013840, "visitors": {"last": 29013665, "tallies": [[29013660, {"arrivals": 1, "busy": 15}]]}, "avoided": []}`,
  )
}

pub const later_note = "(needs the host's report on a later month)"

// The parts of its calendar that vary. The defaults are what those two files give by themselves.
pub data OldCalendar {
  slow_starts: Text = "0 avoided, 1 not",
  listed: List<Text> = [],  // the lines about awake hours and demonstrations
  saturday: Text = "__________________!_____________________________  0 of 1",
  sunday: Text = "________________________________________________",
  legend_end: Text = "",
}

pub fn OldCalendar.text(self) -> Text {
  listed = @listed.map(line => "{line}\n").join("")
  """
    Used: 1 h 30 min of 10 h, as of Sun 2 Mar 12:00 UTC
    Slow starts this month: {@slow_starts}
    Planned awake: 0 min, to avoid about 0 more
    Left for visitors at other times: 0 min
    Reserved for demonstrations: 0 min
    {listed}{counts_warning}
    Warning: the host hasn't reported on the new month.

                0     3     6     9     12    15    18    21      avoided
    Sat  1 Mar  {@saturday}
    Sun  2 Mar  {@sunday}

    _ past   . left to sleep   # planned awake   + slow start avoided   ! slow start   D demonstration{@legend_end}

    """
}
