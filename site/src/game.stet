// The state that the whole page shares: what the views can read, and the student's moves.
import json { Json }
import storage
import widgets/toasts
import ./rules/deduction { deduce }
import ./rules/draft { Draft }
import ./rules/gene_map { Gap, Order }
import ./rules/genes { Gait, Gene }
import ./rules/level { Level }
import ./rules/notebook { Cross }
import ./rules/species { Species }
import ./rules/study { Study, StudyNumber, last_number }
import ./rules/tally { tally }
import ./words { name_of }

// These are parts of this module, so package.stet's limits on it cover them too.
part game/saving, game/picks, game/sorting, game/entry

// The study holds the secrets, so the views only get the parts of it that follow.
live study = @progress.study

pub live level = @study.level
pub live number = @study.number
pub live broods_left = @study.broods_left()
pub live draft = @progress.draft
pub live notebook = @study.notebook()
pub live paddock = @notebook.paddock()
pub live known = deduce(@notebook)
pub live outcome = @study.outcome()
pub live is_over = @outcome is not none

// The student's map. Once it's handed in, a late change to the draft from another tab is ignored.
pub live map = @outcome?.answer.map else @draft.map

pub fn random_number() -> StudyNumber { 1 + Random.below(last_number) }

// The parents are let go, so that a stray click can't spend a second brood on them.
pub fn cross() {
  [mother, father] = @parents else return
  parade_token = 1 + Random.below(1 << 48)
  play(it => {
    it.study.cross(mother, father)
    it.parade_token = parade_token
  })

  drop_parents()
}

// A creature is kept in order to breed, so it's picked as a parent straight away.
pub fn keep(brood: Int, gait: Gait) {
  id = play(it => it.study.keep(brood, gait)) else return
  if not @parents.has(id) { toggle_parent(id) }
  toasts.show("{name_of(id)} has joined the paddock.", duration: 3s)
}

pub fn send_back(id: Int) {
  if not play(it => it.study.send_back(id)) { return }
  drop_absent_parents()
  toasts.show("{name_of(id)} has gone back to its pen.", duration: 3s)
}

pub fn name_dominant(gene: Gene, is_silly: Bool) {
  play(it => it.draft.name_dominant(gene, is_silly))
}

pub fn set_order(order: Order) { play(it => it.draft.map.order = order) }

pub fn set_gap(index: Int, gap: Gap) { play(it => it.draft.map.gaps[index] = gap) }

pub fn put_forward() { play(it => it.draft.put_forward()) }
