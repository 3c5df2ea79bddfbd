// faithful [--all] [--list FILE] SOURCE COPY
import cli
import io
import ./explain { explain }
import ./grades
import ./list_file
import ./output_streams
import ./pairs { Aspect, Pair }
import ./propose { propose }
import ./recopy
import ./report
import ./walk
import ./walked_trees { WalkedTrees }

// Nothing is ever written to either tree. The only file that's saved is the one that --list names,
// and only once both trees have been walked.
claim never uses files except [files.read, list_file.save]

claim before list_file.save(file, _, trees) {
  walk.walk(trees.source_top, trees.copied_top) returned trees.pairs
    and any cli.read<Options>(_, _, _, _, _) returned options {
      options.list is some(list) and file == list.path()
    }
}

// The exit code when there's no verdict. `grades.Verdict` has the others.
const trouble: u8 = 2

// Grades what a copy of a tree preserved, and explains the differences with a few common causes.
// Exits with 0 if the trees are identical, 1 if they differ, 2 if there's no verdict or the list
// wasn't saved, and 3 if no difference was found but something couldn't be read.
data Options {
  source: cli.File,  // the folder that was copied
  copied: cli.File,  // its copy
  all: Bool,         // list every difference under its cause, and not just a few
  list: cli.File?,   // save the paths to copy again in FILE, each followed by a zero byte
}

Options is cli.Cli {
  source as "SOURCE", copied as "COPY", all as "-a --all", list as "--list FILE"
}

// This and `save_list` return whether they succeeded, and say why if they didn't.
fn print_report(text: Str) -> Bool {
  io.write_stdout(text) catch e {
    // A reader such as `head` closes its end once it has seen enough.
    if e.reason is not :closed { Log.line("faithful: the report is incomplete: {e}") }
    return false
  }

  true
}

fn save_list(options: Options, pairs: [Pair]) -> Bool {
  file = options.list else return true
  trees = WalkedTrees {
    source_top: options.source.path(),
    copied_top: options.copied.path(),
    pairs,
  }

  list_file.save(file.path(), recopy.render(pairs), trees) catch e {
    match e {
      io.Error(failure) => Log.line("faithful: the list wasn't saved: {failure}")
      list_file.InTree(inside) =>
        Log.line("faithful: the list wasn't saved: FILE is inside the {inside.tree.title}")
      output_streams.InUse(used) =>
        Log.line("faithful: the list wasn't saved: FILE is where {used.stream.title} goes")
    }

    return false
  }

  true
}

fn main() -> u8 {
  // A script can trust the exit code: it's the verdict on what the walk found, and only once the
  // report on that has been written.
  claim if result != trouble and not cli.read<Options> failed {
    any walk.walk(_, _) returned found {
      result == grades.verdict(found).exit_code
        and any report.render(reported, _, _, _) returned text {
          reported == found and any io.write_stdout(written) returned _ { written == text.bytes }
        }
    }
  }

  // With --list, it's also given only once the whole list for that walk has been saved.
  claim after cli.read<Options>(_, _, _, _, _) returned options {
    if result != trouble and options.list is not none {
      any walk.walk(_, _) returned found {
        any list_file.save(_, saved, _) returned _ { saved == recopy.render(found) }
      }
    }
  }

  // There's no verdict only if a step failed.
  claim if result == trouble {
    cli.read<Options> failed or walk.walk failed or io.write_stdout failed or list_file.save failed
  }

  options = cli.read<Options>("faithful") catch e { return cli.report(e) }
  pairs = walk.walk(options.source.path(), options.copied.path()) catch e {
    return match e {
      io.Error(failure) => io.report(trouble, "faithful: {failure}")
      walk.SameFolder(_) => io.report(trouble, "faithful: SOURCE and COPY are the same folder")
    }
  }

  verdict = grades.verdict(pairs)
  explanations = Aspect.all.map(aspect => explain(pairs, aspect, propose(pairs, aspect)))
  is_printed = print_report(report.render(pairs, verdict, explanations, options.all))
  is_saved = save_list(options, pairs)
  if is_printed and is_saved { verdict.exit_code } else { trouble }
}
