// A study as it's saved. It has no claims and no private fields, so a test can read its secrets, or
// forge one.
import json { Json }
import ./heredity { Genome }
import ./level { Level }
import ./species { Species }
import ./study { Resident, Study }

pub data SavedBrood is Json { mother: Genome, father: Genome, young: List<Genome>, sorted: Int }
pub data SavedMating is Json { mother: Int, father: Int, brood: SavedBrood }

pub data SavedStudy is Json {
  number: Int,
  level: Level,
  species: Species,
  stock: List<Resident>,
  matings: List<SavedMating>,
  answer: Species? = none,
}

pub fn as_saved(study: Study) -> SavedStudy { json.decode<SavedStudy>(json.encode(study)) }

// Gives none if the save breaks one of Study's claims.
pub fn read_back(save: SavedStudy) -> Study? { json.try_decode<Study>(json.encode(save)) }
