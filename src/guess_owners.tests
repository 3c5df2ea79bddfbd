// Holds the causes that are shown against a model that tries every sentence there could be.
import system { FileKind }
import ./explain { explain }
import ./pairs { Entry }
import ./propose { propose }
import ./samples
import ./wording

// With so few numbers, causes often overlap and tie.
type Number = u32 where it <= 3
type Repeats = Int where 1 <= it <= 4
type Kind = file | set_id_file | folder | link | pipe
type Item { kind: Kind, before: Number, after: Number }

fn Item.noun(self) -> Str {
  if @kind is :set_id_file { "file" } else { @kind.name }
}

fn Item.pair(self, role: Role) -> Pair {
  kind = FileKind.from_name(@noun()) else panic("no such kind")
  entry = samples.entry(kind, if @kind is :file { 0o755 } else { 0o6755 })
  match role {
    :owner => samples.pair(Entry { ..entry, owner: @before }, Entry { ..entry, owner: @after })
    :group => samples.pair(Entry { ..entry, group: @before }, Entry { ..entry, group: @after })
  }
}

// A sentence, with the positions of the items that it would explain.
type Rival { sentence: Text, support: List<Int>, against: Int }

// `says` gives the number that the sentence says an item has now, if it's about that item.
fn rival(items: [Item], sentence: Str, says: fn(Item) -> Int?) -> Rival {
  var found = Rival { sentence, support: [], against: 0 }
  for at, item in items {
    expected = says(item) else continue
    if item.after != expected {
      found.against += 1
    } else if item.after != item.before and item.kind is not :set_id_file {
      found.support.push(at)
    }
  }

  found
}

// These are in the order that settles a tie.
fn rivals(items: [Item], word: Str) -> List<Rival> {
  var all = List<Rival>()
  for to in 0..=3 {
    all.push(rival(items, "Every entry had its {word} set to {to}", _ => to))
  }

  for from in 0..=3 {
    for to in 0..=3 {
      sentence = "Every entry whose {word} was {from} had that changed to {to}"
      all.push(rival(items, sentence, item => if item.before == from { to } else { none }))
    }
  }

  for amount in 1..=3 {
    for (verb, step) in [("raised", amount), ("lowered", -amount)] {
      sentence = "Every entry had its {word} {verb} by {amount}"
      all.push(rival(items, sentence, item => step + item.before))
    }
  }

  for noun in ["file", "folder", "link"] {
    for to in 0..=3 {
      sentence = "Every {noun} had its {word} set to {to}"
      all.push(rival(items, sentence, item => if item.noun() == noun { to } else { none }))
    }
  }

  all
}

fn model(items: [Item], word: Str) -> List<Rival> {
  var shown = List<Rival>()
  for next in rivals(items, word).sorted_by(one => one.against - one.support.size) {
    support = next.support.filter(at => not shown.any(earlier => earlier.support.has(at)))
    if support.size >= 2 and support.size > next.against { shown.push(Rival { ..next, support }) }
  }

  shown
}

fn shown(items: [Item], role: Role) -> List<Rival> {
  pairs = items.map(item => item.pair(role))
  explain(pairs, role.aspect, propose(pairs, role.aspect)).findings.map(finding => Rival {
    sentence: wording.sentence(finding.cause),
    support: finding.explained,
    against: finding.contradictions,
  })
}

test "every cause of owners or groups that's earned is shown, best first" (
  batches: List<(Item, Repeats)>,
  role: Role,
) {
  items = batches.flat_map(((item, count)) => List.filled(count, item))
  expect shown(items, role) == model(items, role.name)
}

test "causes of owners tie as in the model, for any two batches of entries" {
  items = [Kind.file, :set_id_file, :link].flat_map(kind => {
    [(0, 0), (0, 1), (1, 0), (1, 2), (2, 1), (2, 3)].map(((before, after)) => Item {
      kind,
      before: u32(before),
      after: u32(after),
    })
  })

  both = List.filled(each(1, 2), each(items)) + List.filled(3, each(items))
  expect shown(both, :owner) == model(both, "owner")
}

test "the largest numbers are printed plainly, and a shift doesn't wrap around" {
  pairs = [(4_294_967_294, 1), (4_294_967_293, 0), (4_294_967_295, 2), (0, 3)].map(
    ((before, after)) => {
      samples.pair(
        Entry { ..samples.entry(), owner: u32(before) },
        Entry { ..samples.entry(), owner: u32(after) },
      )
    }
  )

  found = explain(pairs, :owners, propose(pairs, :owners))
  expect found.findings.map(finding => wording.sentence(finding.cause))
    == ["Every entry had its owner lowered by 4294967293"]
  expect found.leftovers == [3]
}

// With a pass over the pairs for each cause, this would run out of time.
test "there's no limit on how many users get a cause" {
  pairs = List.filled_by(20_000, at => {
    user = u32(at / 2)
    samples.pair(
      Entry { ..samples.entry(), owner: user },
      Entry { ..samples.entry(), owner: 50_000 - user },
    )
  })

  found = explain(pairs, :owners, propose(pairs, :owners))
  expect found.findings.size == 10_000 and found.leftovers == []
}
