// Reads the keyboard on a thread of its own.
//
// A terminal sends Alt-E as Esc and e, and Home as Esc, [ and H, so only a pause shows that an Esc
// was a key by itself. The screen's thread may be busy for seconds, and would miss that pause. This
// one is always listening, and passes each key on in a code that needs no pause after it.
import cores
import screen_io { ScreenIo }
import tasks
import extra/term_ui as ui
import extra/tui { Event, InputParser, Mods }

// The view gets this key in place of those that had to be dropped. An ordinary terminal can't send
// it. It has to travel as a code like any other key, and the view knows it as an event, so both are
// made from the same modifier.
const dropped_mods: Mods = :super
pub const dropped: Event = :key(:escape, dropped_mods)

const max_read_bytes = 64 << 10
const first_read_time = 20ms  // long enough to get any keys that are already waiting

// The keys that have been pressed, and that the screen hasn't taken yet.
pub type Backlog {
  codes: List<u8> = [],
  has_read_early_keys: Bool = false,  // those from before the screen opened, if there were any
  has_ended: Bool = false,
  changed: tasks.Notify,
}

pub locked port Typed = Backlog { add, end, remove_first, is_listening, changes }

pub fn Backlog.new() -> Backlog { Backlog { changed: tasks.Notify.new() } }

fn Backlog.add(edit self, codes: [u8]) {
  @codes.extend(codes)
  @has_read_early_keys = true
  @changed.wake_all()
}

fn Backlog.end(edit self) {
  @has_ended = true
  @changed.wake_all()
}

// Returns none if there's nothing yet.
fn Backlog.remove_first(edit self, max_bytes: Size) -> ScreenIo.read? {
  if @codes.is_empty() {
    return if @has_ended { :closed } else { none }
  }

  rest = @codes.split_off(min(max_bytes, @codes.size))
  :bytes(replace(edit @codes, rest))
}

fn Backlog.is_listening(self) -> Bool { @has_read_early_keys }

fn Backlog.changes(self) -> tasks.Notify { @changed }

// Runs `use_screen`, and meanwhile puts each key in `Typed`.
pub fn listen_during<S: Owned>(edit state: S, use_screen: concurrent fn(edit S)) {
  tasks.cancel_when_with(
    edit state,
    // Core 0 is this thread, which the screen keeps busy, so only core 1 is free to listen.
    () => cores.each(2, core => if core == 1 { listen() }),
    (edit lent) => {
      // Drawing the first screen is already slow enough to miss a pause.
      if Typed.changes().wait_until(() => Typed.is_listening()) { use_screen(edit lent) }
    },
  )
}

fn listen() {
  var parser = InputParser.new(ui.Options {}.max_paste_bytes)
  var is_open = read_into(edit parser, first_read_time)
  Typed.add(early_codes(edit parser))
  while is_open {
    is_open = read_into(edit parser, parser.next_timeout() else forever)
    while parser.next() is some(event) { Typed.add(code_of(event, parser.last_bytes())) }
  }

  // The screen still has the backlog to work through, and returning would cancel that.
  Typed.end()
  _ = tasks.sleep(forever)
}

// Returns false if no more will come.
fn read_into(edit parser: InputParser, pause: Duration) -> Bool {
  read = tasks.limit_waits(pause, () => Stdin.read(max_read_bytes))
  if read is :ok(bytes) { parser.push(bytes) } else { parser.flush() }
  read is not :closed | :failed(_) and not tasks.is_canceled()
}

// Nobody saw the pauses between keys that were pressed while the plan was being opened.
fn early_codes(edit parser: InputParser) -> List<u8> {
  parser.flush()
  var codes = List<u8>(), is_dropping = false
  while parser.next() is some(event) {
    is_dropping = is_dropping or may_hide_escape(event, parser.last_bytes())
    if is_dropping { continue }

    // Until the screen opens, the terminal turns Enter into a line feed.
    sent = parser.last_bytes()
    if sent == "\n" { codes.push('\r') } else { codes.extend(code_of(event, sent)) }
  }

  if is_dropping { codes.extend(kitty_code('\x1b', dropped_mods)) }
  codes
}

// An arrow's usual code ends in a capital from A to D, and none of those is a command.
fn may_hide_escape(event: Event, sent: [u8]) -> Bool {
  is_arrow =
    event is :key(:up | :down | :left | :right, :plain | :shift) and sent.last() is some('A'..='D')
  sent.size > 1 and sent[0] == '\x1b' and not is_arrow
}

// Returns a code that means this event whatever comes straight after it.
fn code_of(event: Event, sent: [u8]) -> List<u8> {
  match event {
    :key(:escape, :plain) => kitty_code('\x1b', :plain)
    :key(:char(char), :alt) => kitty_code(char, :alt)
    :paste(text) => "\x1b[200~{text}\x1b[201~".into_bytes()
    :unknown(_) => []  // It does nothing, and may be half of a code.
    :key(_, _) | :mouse(_) | :focus_gained | :focus_lost | :answer(_, _) => copy sent
  }
}

// Spells a key as kitty's keyboard protocol does, which the screen's parser reads whatever the
// terminal is. That's the character's number, and then one more than the modifiers' bits, in whose
// order `Mods` lists its cases. So Esc is `\x1b[27;1u`, and Alt-E is `\x1b[101;3u`.
fn kitty_code(char: Char, mods: Mods) -> List<u8> {
  "\x1b[{Int(char)};{1 + Int(mods)}u".into_bytes()
}

// Wraps the terminal's `ScreenIo`, so that keys come from `Typed`.
pub data TypedKeys {}

pub TypedKeys is ScreenIo {
  fn read(self, max_bytes: Size) -> ScreenIo.read {
    :ok(read) =
      Typed.changes().wait_for_item(() => Typed.remove_first(max_bytes)) else return :canceled
    read
  }

  forward size, palette, is_full_screen, hold, release, draw, write, wait_for_resize, suspend
}
