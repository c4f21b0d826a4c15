// The three studies. Each has founders that call for a different plan.
import json { Json }

pub table Level | broods: Int | title: Str        | blurb: Str {
  practical     | 5           | "First practical" | "The founders have all you need for a textbook test cross."
  field_trip    | 6           | "Field trip"      | "No two founders are opposites, so no first hybrid has it all."
  thesis        | 7           | "Doctoral thesis" | "No founder is fully recessive. Map three genes at a time."
}

pub Level is Json

// Each founder, as the genes in which it has the dominant form. The letters are dealt to the genes
// afresh for each study.
pub fn Level.founders(self) -> List<Text> {
  match self {
    :practical => ["", "ABCD", "AB", "CD", "A", "BCD"]
    :field_trip => ["", "ABC", "ABD", "CD", "BC", "AC"]
    :thesis => ["A", "BCD", "B", "ACD", "C", "ABD"]
  }
}
