// Types into the built program, PROGRAM, on a terminal of its own, and checks what it draws.
import exec
import io
import net
import settings
import tasks
import extra/tui

// Plays the program's output on `screen`, which is a terminal emulator, until that shows `text`.
fn wait_for(terminal: net.Conn, edit screen: tui.Pane, text: Str) {
  while not screen.frame(0).text().contains(text) {
    output = tasks.limit_waits(10s, () => terminal.next()) catch _ { none }
    _ = screen.push(output else panic("it didn't show {text}, but {screen.frame(0).text()}"))
  }
}

fn main() {
  program = settings.program("PROGRAM") else panic("PROGRAM isn't set")
  options = exec.Start {
    input: :terminal,
    output: :terminal,
    rows: 24,
    columns: 80,
    input_permit: exec.any_input(),
    // The script starts in an empty folder, so this keeps it away from anyone's real record.
    settings: [exec.EnvVar { name: "HOME", value: "." }],
  }

  :started(child) = exec.start(program, options) else panic("it didn't start")
  terminal = Exec.stream(child, :input) else panic("it has no terminal")
  var screen = tui.Pane.new(80, 24, 0)
  wait_for(terminal, edit screen, "THE KEEPER REMEMBERS")
  terminal.add(" ".bytes)
  wait_for(terminal, edit screen, "Not played")
  terminal.add(" ".bytes)
  wait_for(terminal, edit screen, "Take your first step")

  // A step, a jump, a fake to the left and a shot to the right.
  terminal.add("\x1b[A d\x1b[C ".bytes)
  wait_for(terminal, edit screen, "GOAL! You went high right.")
  wait_for(terminal, edit screen, "go on")

  // A step and a jump, and then only the real clock.
  terminal.add(" \x1b[A ".bytes)
  wait_for(terminal, edit screen, "LANDED WITH THE BALL!")
  wait_for(terminal, edit screen, "go on")

  // A step with Shift, in three pieces. The library gives up on the Esc, and the game joins them.
  terminal.add(" ".bytes)
  for piece in ["\x1b", "[1;", "2D"] {
    _ = tasks.sleep(100ms)
    terminal.add(piece.bytes)
  }

  wait_for(terminal, edit screen, "Step again")

  // A stutter and another step make three.
  terminal.add("\x1b[B\x1b[A".bytes)
  wait_for(terminal, edit screen, "Now jump")

  // Fouls to the end of the game, which is saved though its report is never shown.
  for left in reverse 0..18 {
    terminal.add("\x1b[A".repeat(4).bytes)
    wait_for(terminal, edit screen, " {left} to go")
    if left == 0 { break }
    wait_for(terminal, edit screen, "go on")
    terminal.add(" ".bytes)
    wait_for(terminal, edit screen, "Take your first step")
  }

  terminal.add("q".bytes)

  // Read to the end, since it can't end while the terminal's buffer is full.
  while tasks.limit_waits(10s, () => terminal.next()) is not none {}
  if not exec.wait_for_end(child) is :exited(0) { panic("it didn't end cleanly") }
  if not io.read_text(".keeper-remembers").contains(`"rookie":1`) { panic("the goal wasn't saved") }
}
