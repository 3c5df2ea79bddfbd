// Guesses what was done to the files' bytes.
import ./causes { Cause, Effect }
import ./pairs { Pair }
import ./votes { commonest }

pub fn guesses(pairs: [Pair]) -> List<Cause> {
  var cuts = Map<Effect, Int>()
  for pair in pairs {
    if pair.contents is :cut_short and pair.copied is :present(file) {
      cuts.increment(:cut_to(file.size))
    }
  }

  (commonest(cuts) + [:lf_to_crlf, :crlf_to_lf]).map(effect => Cause { effect })
}
