// faithful SOURCE COPY
import cli
import io
import ./explain { explain }
import ./grades
import ./pairs { Aspect }
import ./propose { propose }
import ./report
import ./walk

// Nothing is ever written to either tree, or to any other file.
claim never uses files except [files.read]

// The exit code when there's no verdict. `grades.Verdict` has the others.
const trouble: u8 = 2

// Grades what a copy of a tree preserved, and explains the differences with a few common causes.
// Exits with 0 if the trees are identical, 1 if they differ, 2 if there's no verdict, and 3 if no
// difference was found but something couldn't be read.
data Options {
  source: cli.File,  // the folder that was copied
  copied: cli.File,  // its copy
  all: Bool,         // list every difference under its cause, and not just a few
}

Options is cli.Cli { source as "SOURCE", copied as "COPY", all as "-a --all" }

fn main() -> u8 {
  // A script can trust the exit code: it's the verdict on what the walk found, and only once the
  // report on that has been written.
  claim if result != trouble and not cli.read<Options> failed {
    any walk.walk(_, _) returned found {
      result == grades.verdict(found).exit_code
        and any report.render(reported, _, _, _) returned text {
          reported == found and any io.write_stdout(written) returned _ { written == text.bytes }
        }
    }
  }

  // There's no verdict only if a step failed.
  claim if result == trouble {
    cli.read<Options> failed or walk.walk failed or io.write_stdout failed
  }

  options = cli.read<Options>("faithful") catch e { return cli.report(e) }
  pairs = walk.walk(options.source.path(), options.copied.path()) catch e {
    return match e {
      io.Error(failure) => io.report(trouble, "faithful: {failure}")
      walk.SameFolder(_) => io.report(trouble, "faithful: SOURCE and COPY are the same folder")
    }
  }

  verdict = grades.verdict(pairs)
  explanations = Aspect.all.map(aspect => explain(pairs, aspect, propose(pairs, aspect)))
  io.write_stdout(report.render(pairs, verdict, explanations, options.all)) catch e {
    if e.reason is :closed { return trouble }  // A reader such as `head` has seen enough.
    return io.report(trouble, "faithful: the report is incomplete: {e}")
  }

  verdict.exit_code
}
