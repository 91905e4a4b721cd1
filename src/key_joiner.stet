// Puts a key back together if its bytes arrived apart, as they can over a link that lags.
//
// A terminal sends ← as Esc, [ and D. The library waits only 50 ms after each of the first two,
// which could be whole keys, and then reads the rest as typing. But D is a fake, so the keeper
// would be shown where the attacker is aiming.
import extra/tui { Event }

// How much of a long key has arrived. `opened` is after Esc and [, or Esc and O.
pub type KeyJoiner = idle | escaped | opened | in_parameters

// For `ui.with_state`. With a line for Bytes, a release would treat this as saved data.
pub fn encode(joiner: KeyJoiner, edit out: List<u8>) { out.extend(joiner.name) }
pub fn decode(kept: [u8]) -> KeyJoiner? { KeyJoiner.from_name(try kept.utf8()) }

// Returns the event to act on, or none if this one ends a long key that isn't a plain arrow. The
// earlier pieces are passed on as they are, since the game has no use for them.
pub fn KeyJoiner.join(edit self, event: Event) -> Event? {
  match (replace(edit self, :idle), event) {
    (_, :key(:escape, :plain)) => self = :escaped
    (:escaped, :key(:char('[' | 'O'), :plain)) | (_, :key(:char('[' | 'O'), :alt)) => self = :opened
    (:opened | :in_parameters, :key(:char('0'..='9' | ';'), :plain)) => self = :in_parameters
    (:opened, :key(:char(last), :plain)) if arrow_ending_in(last) is some(arrow) =>
      return :key(arrow, :plain)
    (:opened | :in_parameters, :key(:char('A'..='Z'), :plain)) => return none
    else => {}
  }

  event
}

table arrow_ending_in(last: Char) -> tui.Key? {
  'A'  => :up
  'B'  => :down
  'C'  => :right
  'D'  => :left
  else => none
}
