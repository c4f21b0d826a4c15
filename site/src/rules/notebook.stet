// What the student has seen: walks and family ties, and nothing about genomes or the true map.
import ./genes { Gait }

// A creature in the paddock. Its id is its place in the stock, and a founder has no brood.
pub data Breeder { key id: Int, gait: Gait, brood: Int? = none }

// One brood, with its parents' ids and the walks of the offspring that have been sorted.
pub data Cross { mother: Int, father: Int, seen: List<Gait> }

pub data Notebook { stock: List<Breeder>, crosses: List<Cross> }

// The creatures are hermaphrodites, so it makes no difference which parent is which.
pub fn Cross.is_between(self, a: Int, b: Int) -> Bool {
  (@mother, @father) == (a, b) or (@mother, @father) == (b, a)
}

// Gives one cross for each pair of parents, with the offspring of all their broods.
pub fn Notebook.pooled(self) -> List<Cross> {
  claim result.sum(cross => cross.seen.size) == @seen_count()

  var pools = List<Cross>()
  for cross in @crosses {
    if pools.find_where(pool => pool.is_between(cross.mother, cross.father)) is some(at) {
      pools[at].seen.extend(cross.seen)
    } else {
      pools.push(cross)
    }
  }

  pools
}

pub fn Notebook.seen_count(self) -> Int { @crosses.sum(cross => cross.seen.size) }
