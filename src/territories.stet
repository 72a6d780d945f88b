// Countries, and the sets of them that a transfer or a deal covers.
import json { Json }

// The codes of ISO 3166-1, and XK for Kosovo. Others are refused, since a sale in "UK" would
// silently leave the lines for "GB" with the seller. A territory is saved as its code, so a new one
// can go in its alphabetical place, which `Region.of` relies on.
const code_list = """
  AD AE AF AG AI AL AM AO AQ AR AS AT AU AW AX AZ BA BB BD BE BF BG BH BI BJ
  BL BM BN BO BQ BR BS BT BV BW BY BZ CA CC CD CF CG CH CI CK CL CM CN CO CR
  CU CV CW CX CY CZ DE DJ DK DM DO DZ EC EE EG EH ER ES ET FI FJ FK FM FO FR
  GA GB GD GE GF GG GH GI GL GM GN GP GQ GR GS GT GU GW GY HK HM HN HR HT HU
  ID IE IL IM IN IO IQ IR IS IT JE JM JO JP KE KG KH KI KM KN KP KR KW KY KZ
  LA LB LC LI LK LR LS LT LU LV LY MA MC MD ME MF MG MH MK ML MM MN MO MP MQ
  MR MS MT MU MV MW MX MY MZ NA NC NE NF NG NI NL NO NP NR NU NZ OM PA PE PF
  PG PH PK PL PM PN PR PS PT PW PY QA RE RO RS RU RW SA SB SC SD SE SG SH SI
  SJ SK SL SM SN SO SR SS ST SV SX SY SZ TC TD TF TG TH TJ TK TL TM TN TO TR
  TT TV TW TZ UA UG UM US UY UZ VA VC VE VG VI VN VU WF WS XK YE YT ZA ZM ZW
  """

const codes: List<Text> = code_list.words().map(code => Text(code))
const positions: Map<Text, Int> = Map.of_pairs(List.filled_by(count, at => (codes[at], at)))

pub const count = 250

pub type Position = Int where 0 <= it < count

pub data Territory { position: Position }

pub Territory is Shown {
  fn text(self) -> Text { codes[@position] }
}

pub Territory is FromText {
  misfit = `must be a country's ISO code in capitals, such as "GB"`

  fn read(text: Str) -> Territory? { Territory { position: try positions.get(text) } }
}

pub type Territories = List<Territory> where 1 <= it.size <= count

// In JSON it's "world", {"only": ["US", "CA"]} or {"except": ["US"]}.
pub type Region = world | only(Territories) | except(Territories)
pub Region is Json

pub fn Region.covers(self, territory: Territory) -> Bool {
  match self {
    :world => true
    :only(listed) => listed.has(territory)
    :except(listed) => not listed.has(territory)
  }
}

pub fn Region.listed_count(self) -> Int {
  if self is :only(listed) | :except(listed) { listed.size } else { 0 }
}

// Whether it covers each territory, by position. That's quicker than asking about them in turn.
pub fn Region.coverage(self) -> [Bool; count] {
  claim every territory: Territory { result[territory.position] == @covers(territory) }

  var covered = [self is not :only(_); count]
  if self is :only(listed) | :except(listed) {
    for territory in listed { covered[territory.position] = self is :only(_) }
  }

  covered
}

// The shortest way to write the territories that are covered, with the codes in order.
pub fn Region.of(covered: [Bool]) -> Region {
  require covered.size == count and covered.has(true)
  claim every territory: Territory { result.covers(territory) == covered[territory.position] }

  size = covered.count(is_covered => is_covered)
  if size == count { return :world }
  if 2 * size <= count { :only(marked(covered, true)) } else { :except(marked(covered, false)) }
}

fn marked(marks: [Bool], wanted: Bool) -> List<Territory> {
  require marks.size == count
  claim every territory: Territory {
    result.has(territory) == (marks[territory.position] == wanted)
  }

  var found = List<Territory>()
  for position, mark in marks {
    if mark == wanted { found.push(Territory { position }) }
  }

  found
}
