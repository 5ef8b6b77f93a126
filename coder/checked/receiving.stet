// The receiving end of a checked stream.

import ../decoder { Reader }
import ../model { AnyModel, Capacity, Entry, Settings, fitted_to_bits }
import ./block { Block, Count, Link, Position, Setup }
import ./frames { Scanner }

// Symbols that were lost: the position of the first, counting from 0, and how many there are.
pub data Gap { position: Int, count: Int }

Gap is Shown {
  fn text(self) -> Text {
    "the stream lacks {@count.with_noun("symbol", "symbols")} from position {@position}"
  }
}

// With :needs_input, push more bytes and ask again. :cut_short means that another stream began
// before this one's end.
pub type Received = symbol(u32) | gap(Gap) | needs_input | end | cut_short

pub data CapacityTooLarge { settings: Settings, max_capacity: Int }

CapacityTooLarge is Shown {
  fn text(self) -> Text {
    "the stream's capacity is {@settings.capacity}, and max_capacity is {@max_capacity}"
  }
}

type Stop = end | cut_short | too_large(Settings)

pub type CheckedDecoder {
  max_capacity: Capacity,
  max_bits: Int,
  scanner: Scanner = Scanner.new(),
  setup: Setup? = none,
  last_check: u32? = none,  // It's none while only an entry point will do.
  stop: Stop? = none,
  position: Position = 0,  // Of the next symbol.
  left: Count = 0,         // The symbols of this block that are still to be given.
  model: AnyModel,
  reader: Reader = Reader.of([]),
}

pub fn CheckedDecoder.new(max_capacity: Capacity = 1 << 16) -> CheckedDecoder {
  with_room(max_capacity, max_bits: Int.max_value())
}

// It only reserves the room that a stream of max_bits could use.
pub fn with_room(max_capacity: Capacity, max_bits: Int) -> CheckedDecoder {
  // This has the starting tree, and stands in until the stream's settings are known.
  model = AnyModel.new(Settings { capacity: 1, halving_period: 1 }, :receiver)
  CheckedDecoder { max_capacity, max_bits, model }
}

// Adds the next bytes from the channel, which may be split anywhere.
pub fn CheckedDecoder.push(edit self, bytes: [u8]) { @scanner.push(bytes) }

// Returns the next symbol, or the gap before it. After the end, a cut or a failure, every later
// call has the same outcome.
pub inline fn CheckedDecoder.next(edit self) -> Received fails CapacityTooLarge {
  loop {
    if @left == 0 {
      if @take_frame() is some(received) { return received }
    } else if @reader.read_symbol(edit @model) is some(symbol) {
      @left -= 1
      @position += 1
      return :symbol(symbol)
    } else {
      // The block passed its check, though no sender wrote it. The next gap covers the rest of it.
      @left = 0
      @last_check = none
    }
  }
}

// The bytes that it has neither used nor skipped. After :end, they're whatever followed the stream.
// After :cut_short or a failure, they start at the entry point that stopped it.
pub fn CheckedDecoder.unread(self) -> [u8] { @scanner.unread() }

// Lists the tree's leaves with their counts and codes, in the order of the codes.
pub fn CheckedDecoder.codebook(self) -> List<Entry> { @model.codebook() }

// Uses the next frame, skips it or stops at it. Returns none if there's nothing to report yet.
fn CheckedDecoder.take_frame(edit self) -> Received? {
  match @stop {
    none => {}
    some(:end) => return :end
    some(:cut_short) => return :cut_short
    some(:too_large(settings)) => fail CapacityTooLarge { settings, max_capacity: @max_capacity }
  }

  body = @scanner.find_body() else return :needs_input
  (found, check) = Block.read(body, @link()) else {
    @scanner.pass_frame()
    return none
  }

  @stop = @stop_for(found.setup)
  if @stop is not none { return none }
  @scanner.pass_frame()
  if not found.can_come_at(@position) { return none }

  gap = Gap { position: @position, count: found.position - @position }
  @begin(found, check)
  if gap.count > 0 { :gap(gap) } else { none }
}

fn CheckedDecoder.link(self) -> Link? { Link { setup: try @setup, check: try @last_check } }

fn CheckedDecoder.stop_for(self, setup: Setup) -> Stop? {
  if @setup is some(known) and known != setup { return :cut_short }
  if setup.settings.capacity > @max_capacity { :too_large(setup.settings) } else { none }
}

fn CheckedDecoder.begin(edit self, take found: Block, check: u32) {
  if found.count == 0 {
    @stop = :end
  } else if @setup is none {
    @model = AnyModel.new(fitted_to_bits(found.setup.settings, @max_bits), :receiver)
  } else if found.is_entry_point {
    @model.restart()
  }

  @setup = found.setup
  @last_check = check
  @position = found.position
  @left = found.count
  @reader = Reader.of(take found.codes)
}
