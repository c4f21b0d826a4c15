// What the student has seen: walks and family ties, and nothing about genomes or the true map.
import ./brood { brood_size }
import ./genes { Gait }

// A founder, which has no brood, or a creature that has been kept. Its id is its place in the
// stock, and gives it its name and its coat. It stays in the stock when it's sent back to its pen.
pub data Breeder { key id: Int, gait: Gait, brood: Int? = none, is_sent_back: Bool = false }

// One brood, with its parents' ids and the walks of the offspring that have been sorted.
pub data Cross { mother: Int, father: Int, seen: List<Gait> }

pub data Notebook { stock: List<Breeder>, crosses: List<Cross> }

// Each parent is in the stock, and each creature that was kept has a brood and follows its parents.
pub spec fn has_whole_pedigree(notebook: Notebook) -> Bool {
  (every cross in notebook.crosses {
    0 <= cross.mother < notebook.stock.size and 0 <= cross.father < notebook.stock.size
  })
    and every id, breeder in notebook.stock {
      if breeder.brood is some(brood) {
        notebook.crosses.get(brood) is some(cross) and cross.mother < id and cross.father < id
      }
    }
}

pub fn Notebook.paddock(self) -> List<Breeder> { @stock.filter(it => not it.is_sent_back) }

// If just one creature is marked as sent back, the paddock is the same but for that one.
pub proof fn only_one_leaves(was: [Breeder], now: [Breeder], id: Int) {
  require now.size == was.size
  require every i, breeder in was {
    if breeder.id == id { now[i].is_sent_back } else { now[i] == breeder }
  }

  claim now.filter(it => not it.is_sent_back)
    == was.filter(it => not it.is_sent_back).filter(it => it.id != id)

  if was.size > 0 {
    only_one_leaves(was[..was.size - 1], now[..now.size - 1], id)
  }
}

// The creatures are hermaphrodites, so it makes no difference which parent is which.
pub fn Cross.is_between(self, a: Int, b: Int) -> Bool {
  claim result == (min(@mother, @father) == min(a, b) and max(@mother, @father) == max(a, b))

  (@mother, @father) == (a, b) or (@mother, @father) == (b, a)
}

// Gives one cross for each pair of parents, with the offspring of all their broods.
pub fn Notebook.pooled(self) -> List<Cross> {
  claim result.sum(cross => cross.seen.size) == @seen_count()

  // Each pool has all of its own parents' offspring, in order, and nobody else's.
  claim every pool in result {
    pool.seen == offspring_of(@crosses, pool.mother, pool.father)
  }

  // Each pair that was crossed has just one pool, and no other pair has any.
  claim every cross in @crosses {
    any pool in result { pool.is_between(cross.mother, cross.father) }
  }

  claim every later, pool in result {
    every earlier in 0..later { not result[earlier].is_between(pool.mother, pool.father) }
  }

  claim every pool in result {
    any cross in @crosses { (cross.mother, cross.father) == (pool.mother, pool.father) }
  }

  var pools = List<Cross>()
  for cross in @crosses {
    if pools.find_where(pool => pool.is_between(cross.mother, cross.father)) is some(at) {
      pools[at].seen.extend(cross.seen)
    } else {
      pools.push(cross)
    }
  }

  pools
}

spec fn offspring_of(crosses: [Cross], a: Int, b: Int) -> [Gait] {
  crosses.flat_map(cross => if cross.is_between(a, b) { cross.seen } else { [] })
}

pub fn Notebook.has_bred(self, id: Int) -> Bool {
  @crosses.any(cross => cross.mother == id or cross.father == id)
}

pub fn Notebook.seen_count(self) -> Int { @crosses.sum(cross => cross.seen.size) }

pub fn Notebook.is_parading(self) -> Bool { @crosses.any(cross => cross.seen.size < brood_size) }
