// Tells a scan from keys that were left over before it. A scanner sends its keys and its Enter in
// one burst, faster than anyone types.
const least_pause = 1s
const most_per_key = 80ms

// The keys that are waiting for an Enter.
pub type Keying { pub readonly text: Text = "", since_pause: Text = "", time_taken: Duration = 0s }

pub fn Keying.new() -> Keying { Keying {} }

// `gap` is the time since the key before.
pub fn Keying.add(edit self, key: Str, gap: Duration) {
  if @text.is_empty() or gap >= least_pause {
    (@since_pause, @time_taken) = ("", 0s)
  } else {
    @time_taken += gap
  }

  @text += key
  @since_pause += key
}

// The keys since the last pause, if they came at a scanner's speed. Enter came `gap` after them.
pub fn Keying.burst(self, gap: Duration) -> Text? {
  if @time_taken + gap > most_per_key * @since_pause.char_count() { return none }
  @since_pause
}
