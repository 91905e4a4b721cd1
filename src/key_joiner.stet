// Puts a key back together if its bytes arrived apart, as they can over a link that lags.
//
// A terminal sends ← as Esc, [ and D. The library waits only 50 ms after each of the first two,
// which could be whole keys, and then reads the rest as typing. But D is a fake, so the keeper
// would be shown where the attacker is aiming.
import extra/tui { Event }

// `pending` is as much of a long key as has arrived. It's an Esc, then [ or O, and then any
// parameters, such as the "1;2" that stands for Shift.
pub type KeyJoiner { pending: Text = "" }

pub fn KeyJoiner.new() -> KeyJoiner { KeyJoiner {} }

// For `ui.with_state`. With a line for Bytes, a release would treat this as saved data.
pub fn encode(joiner: KeyJoiner, edit out: List<u8>) { out.extend(joiner.pending) }
pub fn decode(kept: [u8]) -> KeyJoiner? { KeyJoiner { pending: try kept.utf8() } }

// Returns the event to act on, or none if this one ends a long key that's neither an arrow nor a
// character. The earlier pieces are passed on as they are, since the game has no use for them.
pub fn KeyJoiner.join(edit self, event: Event) -> Event? {
  start = replace(edit @pending, "")
  is_opened = start.size >= 2
  match event {
    :key(:escape, :plain) => @pending = "\x1b"
    :key(:char(opener), :plain) if opener is '[' | 'O' and start == "\x1b" =>
      @pending = "\x1b{opener}"
    :key(:char(opener), :alt) if opener is '[' | 'O' => @pending = "\x1b{opener}"
    :key(:char(next), :plain) if is_opened and next is '0'..='9' | ';' => @pending = "{start}{next}"

    // rxvt ends an arrow with a small letter if Shift or Ctrl is held. A character that's sent by
    // its number, as Shift+Space can be, ends with u or ~.
    :key(:char(last), :plain) if is_opened and last is 'A'..='Z' | 'a'..='d' | 'u' | '~' =>
      return key_sent_as("{start}{last}")
    else => {}
  }

  event
}

// The library reads the bytes, so that they mean just what they would have if they'd come at once.
fn key_sent_as(bytes: [u8]) -> Event? {
  var parser = tui.InputParser.new(bytes.size)
  parser.push(bytes)
  whole = try parser.next()
  if whole is :key(:left | :right | :up | :down | :char(_), _) { whole } else { none }
}
