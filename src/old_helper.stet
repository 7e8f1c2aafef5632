// Calls the columnist's old helper, legacy/letter_count.py. old_helper.py answers the port.

pub data OldCount {
  kept: Text,  // The helper takes each of these characters to fill a square.
  total: Size,
}

pub port OldHelper {
  count(answer: Str) readonly -> OldCount
}
