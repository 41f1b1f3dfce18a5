// The checks that come before any file is read or written: no pipe is two inputs, and no output is
// an input or the other output.
import file_details
import io
import ./options { Options }
import ./problem { Stop }

// Standard output has a path too, since the shell may have sent it to any file.
pub fn destination(output: Path?) -> Path { output else "/dev/stdout" }

// Whether the file at `first` is the one at `second`. A terminal or /dev/null doesn't count, since
// it keeps nothing that could be spoiled.
fn is_one_file(first: Path, second: Path) -> Bool {
  (some(one), some(other)) = (io.stat(first), io.stat(second)) else return false
  one.is_same_file(other) and one.kind is not :char_device
}

// Only missing files are compared by their full paths, since a pipe has none.
fn is_one_new_file(first: Path, second: Path) -> Bool {
  if io.stat(first) is not none or io.stat(second) is not none { return false }

  // `is_within` doesn't see through a link to a missing file.
  io.is_within(file_details.resolve_link(second), file_details.resolve_link(first))
}

// A pipe can only be read once, so its second reader would find it empty, or wait for ever.
pub fn check_inputs(options: Options) {
  var pipes = Map<(Int, Int), Text>()
  for file in options.inputs() {
    stat = io.stat(file.path()) else continue
    if stat.kind is not :pipe { continue }
    if pipes.get((stat.device, stat.inode)) is some(earlier) {
      fail Stop { message: "{earlier} and {file.text()} are one pipe, which can't be read twice" }
    }

    pipes[(stat.device, stat.inode)] = file.text()
  }
}

pub fn is_input(path: Path, options: Options) -> Bool {
  options.inputs().any(file => is_one_file(path, file.path()))
}

pub fn check_outputs(options: Options) {
  claim if succeeds {
    is_input(destination(options.out?.path()), options) returned false
  }

  claim if succeeds and options.groups is some(file) {
    is_input(file.path(), options) returned false
  }

  records = destination(options.out?.path())
  check_not_input(records, options.out?.text() else "standard output", options)

  groups = options.groups else return
  check_not_input(groups.path(), groups.text(), options)
  if is_one_file(records, groups.path())
      or (options.out is some(out) and is_one_new_file(out.path(), groups.path())) {
    name = if options.out is none { "standard output" } else { "--out" }
    fail Stop { message: "{name} and --groups have to be different files" }
  }
}

fn check_not_input(output: Path, name: Str, options: Options) {
  if is_input(output, options) {
    fail Stop { message: "{name} is an input, so it can't be written to" }
  }
}
