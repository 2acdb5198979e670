// The command line, and all of the program's input and output.
import cli
import io
import system
import ./automaton { Damaged }
import ./flatten { Flattened, LeftOut }
import ./moves { BadLine, NoMoves }
import ./oddities
import ./pack { NotAPack, Pack }
import ./packing { Packed }

// What's saved is the pack of the list that was read, and each listed path that it lacks has been
// reported by then.
claim before io.save(_, bytes, _) {
  last io.Reader.read_all returned input and any print_report(left_out) returned _ {
    packing.is_pack_of(moves.parse(input), pack.open(bytes), left_out)
  }
}

// Nothing is saved from an export that printed no moves, or that stopped partway through a line.
claim before io.save(_, _, _) {
  last io.Reader.read_all returned input and moves.parse(input).size > 0 and input.last() == '\n'
}

// No file is written but one that was found to be missing, empty or a pack, once the list had been
// read and the report printed.
claim before io.save(out, _, _) {
  last may_replace(out) returned true
    and (after io.Reader.read_all returned _ { may_replace(out) returned true })
    and after print_report returned _ { may_replace(out) returned true }
}

// Nothing is written to what was found to be a device, a pipe or anything but an ordinary file.
claim before io.save(out, _, _) {
  last io.stat(out) returned stat and (stat is none or stat?.kind == :file)
}

claim never uses files except [files.read, io.save]

// Packs a list of moved web addresses into a small file, and looks them up in it.
data Options { command: Command }

type Command =
  | pack(moves: cli.FileOrDash, PackOptions)    // pack a list of old and new paths
  | resolve(pack: cli.File, paths: List<Text>)  // look up paths, or lines of standard input
  | odd(pack: cli.File)                         // print the moves that break the usual pattern
  | list(pack: cli.File)                        // print every move
  | rewrites(pack: cli.File)                    // print each rewrite and how many moves use it

data PackOptions {
  out: cli.File,  // where to save the pack
}

Options is cli.Cli { command as "COMMAND" }
PackOptions is cli.Cli { out as "-o --out PACK" }

// How a command that ran to its end turned out. Any failure exits with 2.
table Outcome | exit_code: u8 {
  complete    | 0
  incomplete  | 1
}

data WouldReplaceOtherFile {}

fn main() -> u8 {
  options = cli.read<Options>("forwarder") catch e { return cli.report(e) }
  outcome = run(options.command) catch e {
    message: Text = match e {
      io.Error(failure) => "{failure}"
      BadLine(bad) => "line {bad.line}: {bad.fault.message}"
      NoMoves(_) => "the list has no moves"
      WouldReplaceOtherFile(_) => "--out names a file that isn't a pack, so it won't be replaced"
      NotAPack(_) => "that file isn't a pack"
      Damaged(_) => "the pack is damaged"
    }

    return io.report(2, "forwarder: {system.unquoted_line(message)}")
  }

  outcome.exit_code
}

fn run(command: Command) -> Outcome {
  match command {
    :pack(list, options) => pack_list(list.path(), options.out.path())
    :resolve(file, paths) => resolve(pack.open(io.read(file.path())), paths)
    :odd(file) => print_odd_moves(pack.open(io.read(file.path())))
    :list(file) => print_moves(pack.open(io.read(file.path())))
    :rewrites(file) => print_rewrites(pack.open(io.read(file.path())))
  }
}

fn pack_list(list: Path?, out: Path) -> Outcome {
  // Every refusal comes before the save, and so leaves --out as it was.
  claim if fails { io.save never returned _ }

  if not may_replace(out) { fail WouldReplaceOtherFile {} }
  input = io.reader_or_stdin(list).read_all()
  flat = flatten.flatten(moves.parse_whole(input))
  packed = packing.pack_moves(flat.moves)
  proof packing.flattened_and_packed(moves.parse(input), flat, pack.open(packed.bytes))

  // The report comes first, so that a pack is never saved whose report was lost.
  print_report(flat.left_out)

  // A file that was empty at the start may hold the list by now, as after `tee`, or the report.
  if not may_replace(out) { fail WouldReplaceOtherFile {} }
  io.save(out, packed.bytes)

  io.print_error(summary(flat, packed, input.size))
  if flat.left_out.is_empty() { :complete } else { :incomplete }
}

fn print_report(left_out: [LeftOut]) {
  claim if succeeds {
    io.printed() == left_out.flat_map(each => concat([each.describe(), "\n"]))
  }

  io.write_stdout(left_out.flat_map(each => concat([each.describe(), "\n"])))
}

// Going by the contents protects the list however it's named, even as standard input.
fn may_replace(out: Path) -> Bool {
  claim if succeeds and result {
    (any io.stat(path) returned stat { path == out and (stat?.size else 0) == 0 })
      or any io.File.read_exact(_, at, _) returned start { at == 0 and start == pack.signature[..] }
  }

  claim before io.open(path) { path == out }

  stat = io.stat(out) else return true
  stat.size == 0 or io.open(out).read_exact(0, pack.signature.size) == pack.signature.list()
}

fn summary(flat: Flattened, packed: Packed, list_size: Size) -> Text {
  """
    moves:    {flat.moves.size.with_commas()} ({flat.chain_count.with_commas()} shortened from chains)
    left out: {flat.left_out.size.with_commas()}
    rewrites: {packed.rewrite_count.with_commas()}
    states:   {packed.state_count.with_commas()}
    bytes:    {packed.bytes.size.with_commas()} (the list has {list_size.with_commas()})
    """
}

// Prints one line for each path, which is empty if the path isn't in the pack.
fn resolve(opened: Pack, paths: [Text]) -> Outcome {
  var outcome = Outcome.complete, line = List<u8>()
  io.with_stdout(add => each_query(paths, path => {
    if not set_answer(opened, path, edit line) { outcome = :incomplete }
    add(line)
  }))

  outcome
}

fn set_answer(opened: Pack, path: [u8], edit line: List<u8>) -> Bool {
  claim if opened.destination(path) is some(end) { succeeds and result and line == end + ['\n'] }
  claim if opened.lacks(path) { succeeds and not result and line == ['\n'] }

  line.clear()
  is_found = opened.resolve(path, edit line)
  line.push('\n')
  is_found
}

fn each_query<E>(paths: [Text], answer: fn([u8]) fails E) {
  if paths.is_empty() { io.each_stdin_line(answer) }
  for path in paths { answer(path) }
}

fn print_odd_moves(opened: Pack) -> Outcome {
  io.with_stdout(add => oddities.each_odd_move(opened, odd => {
    add(concat([odd.path, "\t", odd.destination]))
    if odd.expected is some(expected) { add(concat(["\texpected ", expected])) }
    add("\n")
  }))

  :complete
}

fn print_moves(opened: Pack) -> Outcome {
  io.with_stdout(add => opened.each_move((path, destination, _) => {
    for part in [path, "\t".bytes, destination, "\n".bytes] { add(part) }
  }))

  :complete
}

fn print_rewrites(opened: Pack) -> Outcome {
  io.with_stdout(
    add => for number, count in opened.rewrite_uses() {
      add(concat(["{count}\t", opened.rewrite(number).describe(), "\n"]))
    }
  )

  :complete
}
