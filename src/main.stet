// The command line, and all of the program's input and output.
import cli
import file_details
import io
import system
import ./automaton { Damaged }
import ./flatten { Flattened, LeftOut }
import ./moves { BadLine, Move, NoMoves }
import ./oddities
import ./pack { NotAPack, Pack }
import ./packing { Packed }
import ./slashes { Withheld }

// What's saved is the pack of the list that was read, and each listed path that it lacks has been
// reported by then.
claim before io.save(_, bytes, _) {
  last cli.read<Options> returned options
    and options.command is :pack(_, asked)
    and last io.Reader.read_all returned input
    and any print_report(left_out) returned _ {
      packing.is_pack_of(moves.parse(input), asked.slash, pack.open(bytes), left_out)
    }
}

// Nothing is saved from an export that printed no moves, or that stopped partway through a line.
claim before io.save(_, _, _) {
  last io.Reader.read_all returned input and moves.parse(input).size > 0 and input.last() == '\n'
}

// No file is written but one that was found to be missing, empty or a pack, once the list had been
// read and the report printed.
claim before io.save(out, _, _) {
  last check_replaceable(out) returned _
    and (after io.Reader.read_all returned _ { check_replaceable(out) returned _ })
    and after print_report returned _ { check_replaceable(out) returned _ }
}

// Nothing is written to what was found to be a device, a pipe or anything but an ordinary file.
claim before io.save(out, _, _) {
  last io.stat(out) returned stat and (stat is none or stat?.kind == :file)
}

claim never uses files except [files.read, io.save]

// Packs a list of moved web addresses into a small file, and looks them up in it.
data Options { command: Command }

type Command =
  | pack(moves: cli.FileOrDash, PackOptions)    // pack a list of old and new paths
  | resolve(pack: cli.File, paths: List<Text>)  // look up paths, or lines of standard input
  | odd(pack: cli.File, OddOptions)             // print the moves that break the usual pattern
  | list(pack: cli.File)                        // print every move
  | rewrites(pack: cli.File)                    // print each rewrite and how many moves use it

data PackOptions {
  out: cli.File,  // where to save the pack

  // end each destination with a slash, before any ? or #, unless it names
  // a file, may be on another site or would then lead to an old path
  slash: Bool,
}

data OddOptions {
  unjudged: Bool,  // print the moves that couldn't be judged instead
}

Options is cli.Cli { command as "COMMAND" }
PackOptions is cli.Cli { out as "-o --out PACK" }
OddOptions is cli.Cli

// How a command that ran to its end turned out. Any failure exits with 2.
table Outcome | exit_code: u8 {
  complete    | 0
  incomplete  | 1
}

table BadOut     | message: Str {
  other_file     | "names a file that isn't a pack, so it won't be replaced"
  device_or_pipe | "names a device or a pipe, and a pack can only be saved in an ordinary file"
  unsafe_link    | "is a link that isn't safe to follow, such as one to standard output's device"
}

fn main() -> u8 {
  options = cli.read<Options>("forwarder") catch e { return cli.report(e) }
  outcome = run(options.command) catch e {
    message: Text = match e {
      io.Error(failure) => "{failure}"
      BadLine(bad) => "line {bad.line}: {bad.fault.message}"
      NoMoves(_) => "the list has no moves"
      BadOut(bad) => "--out {bad.message}"
      NotAPack(_) => "that file isn't a pack"
      Damaged(_) => "the pack is damaged"
    }

    return io.report(2, "forwarder: {system.unquoted_line(message)}")
  }

  outcome.exit_code
}

fn run(command: Command) -> Outcome {
  match command {
    :pack(list, options) => pack_list(list.path(), options.out.path(), options.slash)
    :resolve(file, paths) => resolve(pack.open(io.read(file.path())), paths)
    :odd(file, options) if options.unjudged => print_unjudged(pack.open(io.read(file.path())))
    :odd(file, _) => print_odd_moves(pack.open(io.read(file.path())))
    :list(file) => print_moves(pack.open(io.read(file.path())))
    :rewrites(file) => print_rewrites(pack.open(io.read(file.path())))
  }
}

fn pack_list(list: Path?, out: Path, adds_slashes: Bool) -> Outcome {
  // Every refusal comes before the save, and so leaves --out as it was.
  claim if fails { io.save never returned _ }

  is_dry_run = is_null_device(out)
  if not is_dry_run { check_replaceable(out) }
  input = io.reader_or_stdin(list).read_all()
  var flat = flatten.flatten(moves.parse_whole(input))
  spec unslashed = flat
  withheld: List<Withheld> = if adds_slashes { slashes.add_to(edit flat) } else { [] }
  final = flat.moves()
  packed = packing.pack_moves(final)
  proof packing.flattened_and_packed(
    moves.parse(input),
    unslashed,
    adds_slashes,
    flat,
    pack.open(packed.bytes),
  )

  // The report comes first, so that a pack is never saved whose report was lost.
  print_report(flat.left_out)

  if not is_dry_run {
    // A file that was empty at the start may hold the list by now, as after `tee`, or the report.
    check_replaceable(out)
    io.save(out, packed.bytes)
  }

  print_withheld(withheld, final)
  io.print_error(summary(flat, packed, input.size))
  if flat.left_out.is_empty() { :complete } else { :incomplete }
}

fn print_report(left_out: [LeftOut]) {
  claim if succeeds {
    io.printed() == left_out.flat_map(each => concat([each.describe(), "\n"]))
  }

  io.write_stdout(left_out.flat_map(each => concat([each.describe(), "\n"])))
}

fn print_withheld(withheld: [Withheld], final: [Move]) {
  for each in withheld {
    move = final[each.at]
    (path, destination) = (move.path.utf8_lossy(), move.destination.utf8_lossy())
    io.print_error(
      "no slash: {path} moves to {destination}, since {each.old_path.utf8_lossy()} is an old path"
    )
  }
}

fn is_null_device(out: Path) -> Bool {
  io.stat(out)?.kind == :char_device and io.real_path(out) == "/dev/null"
}

// Fails unless `out` is missing, an empty file or a pack. Going by the contents protects the list
// however it's named, even as standard input.
fn check_replaceable(out: Path) {
  claim if succeeds {
    (any io.stat(path) returned stat { path == out and (stat?.size else 0) == 0 })
      or any io.File.read_exact(_, at, _) returned start {
        at == 0 and start is some(['O', 'L', 'F', 1 | 2, ..])
      }
  }

  claim before io.open(path) { path == out }

  stat = io.stat(out) else return
  if stat.kind is :folder { fail io.error(out, :is_folder) }
  if stat.kind is not :file or is_stream_device(out) { fail BadOut.device_or_pipe }
  if stat.size == 0 { return }
  start = io.open(out).read_exact(0, pack.signature_size) else fail BadOut.other_file
  if pack.format_of(start) is none { fail BadOut.other_file }
}

// After `> file`, /dev/stdout looks like that file, but a save would write to the open stream.
// Such a name is a link in /dev, which is the only kind that `resolve_link` stops at.
fn is_stream_device(out: Path) -> Bool {
  target = file_details.resolve_link(out) catch io.Error { reason: :denied, .. } {
    fail BadOut.unsafe_link
  }

  file_details.metadata(target, follow: false)?.kind == :link
}

fn summary(flat: Flattened, packed: Packed, list_size: Size) -> Text {
  """
    moves:    {flat.paths.size.with_commas()} ({flat.chain_count.with_commas()} shortened from chains)
    left out: {flat.left_out.size.with_commas()}
    rewrites: {packed.rewrite_count.with_commas()}
    states:   {packed.state_count.with_commas()}
    bytes:    {packed.bytes.size.with_commas()} (the list has {list_size.with_commas()})
    """
}

// Prints one line for each path, which is empty if the path isn't in the pack.
fn resolve(opened: Pack, paths: [Text]) -> Outcome {
  var outcome = Outcome.complete, line = List<u8>()
  io.with_stdout(add => each_query(paths, path => {
    if not set_answer(opened, path, edit line) { outcome = :incomplete }
    add(line)
  }))

  outcome
}

fn set_answer(opened: Pack, path: [u8], edit line: List<u8>) -> Bool {
  claim if opened.destination(path) is some(end) { succeeds and result and line == end + ['\n'] }
  claim if opened.lacks(path) { succeeds and not result and line == ['\n'] }

  line.clear()
  is_found = opened.resolve(path, edit line)
  line.push('\n')
  is_found
}

fn each_query<E>(paths: [Text], answer: fn([u8]) fails E) {
  if paths.is_empty() { io.each_stdin_line(answer) }
  for path in paths { answer(path) }
}

fn print_odd_moves(opened: Pack) -> Outcome {
  var unjudged_count = 0
  io.with_stdout(add => oddities.each_verdict(opened, (path, destination, verdict) => {
    match verdict {
      :usual => {}
      :unjudged => unjudged_count += 1
      :odd(expected) => {
        add(concat([path, "\t", destination]))
        if expected is some(place) { add(concat(["\texpected ", place])) }
        add("\n")
      }
    }
  }))

  if unjudged_count > 0 {
    io.print_error("unjudged: {unjudged_count.with_commas()} (odd --unjudged lists them)")
  }

  :complete
}

fn print_unjudged(opened: Pack) -> Outcome {
  io.with_stdout(add => oddities.each_verdict(opened, (path, destination, verdict) => {
    if verdict is :unjudged { add_move(path, destination, add) }
  }))

  :complete
}

fn print_moves(opened: Pack) -> Outcome {
  io.with_stdout(
    add => opened.each_move((path, destination, _) => add_move(path, destination, add))
  )
  :complete
}

fn add_move(path: [u8], destination: [u8], add: fn([u8]) fails io.Error) {
  for part in [path, "\t".bytes, destination, "\n".bytes] { add(part) }
}

fn print_rewrites(opened: Pack) -> Outcome {
  io.with_stdout(
    add => for number, count in opened.rewrite_uses() {
      add(concat(["{count}\t", opened.describe_rewrite(number), "\n"]))
    }
  )

  :complete
}
