// What the program finds in the trees s and c on a test's fake disk.
import ./pairs { Pair }
import ./walk { walk }

pub fn pair_at(path: Str) -> Pair {
  pairs = walk("s", "c")
  pairs.first_where(pair => pair.path == path) else panic("the walk missed a path")
}
