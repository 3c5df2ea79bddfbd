// Ranks the guessed causes. The first to explain a difference takes it, so this settles every tie.
import ./causes { Cause, Effect, Scope, kind_scopes }
import ./conversions { is_within_zones }
import ./index { Index }
import ./pairs { Aspect, Pair }

// A span of time can be stretched over nearly anything, and a shift of days is usually the chance
// gap between a tree that was made all at once and its copy.
fn is_last_resort(effect: Effect) -> Bool {
  if effect is :time_converted(conversion) { return not is_within_zones(conversion.shift_seconds) }
  effect is :time_reset(_, _)
}

// A cause's support, less its contradictions.
fn score(cause: Cause, pairs: [Pair], index: Index) -> Int {
  index.concerned(cause).sum(at => if cause.explains(pairs[at]) {
    1
  } else if cause.is_contradicted_by(pairs[at]) {
    -1
  } else {
    0
  })
}

// A cause about all entries wins a tie with one about a kind, or about the links that don't dangle.
// Dangling links win one with any pattern of names.
fn scope_order(scope: Scope) -> Int {
  if scope is :everything | :dangling_link { return 0 }
  1 + (kind_scopes.find(scope) else kind_scopes.size)
}

// Each aspect's effects, the likeliest first.
table effect_order(effect: Effect) -> Int {
  :left_out               => 0
  :added                  => 1

  :link_followed          => 0
  :link_stored_as_text    => 1

  :cut_to(_)              => 0
  :lf_to_crlf             => 1
  :crlf_to_lf             => 2

  :bits_changed(_, 0)     => 0  // a umask
  :mode_forced(_)         => 1  // a disk that has no modes
  :bits_changed(_, _)     => 2

  :number_set(_, _)       => 0
  :renumbered(_, _, _)    => 1
  :number_shifted(_, _)   => 2

  :time_reset(_, _)       => 0
  :time_converted(_)      => 1

  :target_rewritten(_, _) => 0
  :hard_link_broken       => 0
}

// The least comes first. Each field only matters if those above it are equal.
type Rank { is_last_resort: Bool, minus_score: Int, scope_order: Int, effect_order: Int }
Rank is Ordered

fn rank_of(cause: Cause, pairs: [Pair], index: Index) -> Rank {
  Rank {
    is_last_resort: is_last_resort(cause.effect),
    minus_score: -score(cause, pairs, index),
    scope_order: scope_order(cause.scope),
    effect_order: effect_order(cause.effect),
  }
}

const all_links_left_out = Cause { effect: :left_out, scope: :originally(:link) }

// Returns the best first. Of two that have the same rank, the earlier guess wins. That's the
// commoner one, the change from the lower owner or group, or the broader rewriting of targets.
pub fn best_first(guesses: [Cause], pairs: [Pair], aspect: Aspect) -> List<Cause> {
  index = Index(pairs, aspect)
  var ranked = guesses.map(cause => (cause, rank_of(cause, pairs, index)))
  ranked.sort_by(((_, rank)) => rank)

  // All links win a tie with the dangling ones, even if too many other guesses crowded them out.
  var causes = ranked.map(((cause, _)) => cause)
  if causes.find_where(cause => cause.scope is :dangling_link) is some(at)
      and -score(all_links_left_out, pairs, index) == ranked[at].1.minus_score {
    causes.insert(at, all_links_left_out)
  }

  causes
}
