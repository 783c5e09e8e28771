// The list of towers that were kept until another replaced them, with the latest first.
import json { Json }
import ./code { decode }
import ./design { Design }

const max_earlier = 12

// The list as the browser keeps it.
pub data SavedList { codes: List<Text> = [] }

pub SavedList is Json

pub fn SavedList.designs(self) -> List<Design> { @codes.filter_map(code => decode(code)) }

// Each code has to hold a tower, and no two the same one.
pub fn read_list(stored: Str) -> SavedList? {
  list = try json.try_decode<SavedList>(stored)
  if Set.of(list.designs()).size == list.codes.size <= max_earlier { list } else { none }
}

// Puts the tower that's being replaced at the head of the list. To make room, it pushes out the
// last one that wasn't just picked.
pub fn headed_by(replaced: Design, earlier: [Design], picked: Design?) -> List<Design> {
  require earlier.size <= 12
  claim 1 <= result.size <= 12 and result[0] == replaced
  claim every design in result[1..] { design != replaced and earlier.has(design) }

  // A tower goes only from the end of a full list, and never the one that was picked.
  claim every i, design in earlier {
    result.has(design)
      or (earlier.size == 12
        and not earlier.has(replaced)
        and picked != design
        and (i == 11 or (i == 10 and picked == earlier[11])))
  }

  var others = earlier.filter(design => design != replaced)
  if others.size == max_earlier {
    last = max_earlier - 1
    _ = others.remove(if picked == others[last] { last - 1 } else { last })
  }

  [replaced].list() + others
}
