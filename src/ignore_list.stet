// What ignore.txt says. Each line is `X Y WIDTH HEIGHT PATTERN`.
import glob
import system
import ./region { Region, Regions }

const max_digits = 9

// `wildcard` is the pattern, with escapes for what only glob takes to be special.
pub data Rule { region: Region, wildcard: Text }

// A line that isn't a region has no rule.
pub data Line { number: Size, rule: Rule? }

// Blank lines and comments are left out, so a missing file is the same as an empty one.
pub data IgnoreList { lines: List<Line> = [], is_unreadable: Bool = false }

fn parse_number(word: Str) -> i32? {
  digits = word.trim_prefix("-")
  if digits.size > max_digits { return none }
  number = i32(try digits.parse_digits(10))
  if word.starts_with("-") { -number } else { number }
}

fn parse_rule(line: Str) -> Rule? {
  var numbers: [i32; 4] = [0; 4], rest = line
  for edit number in numbers {
    (word, after) = rest.cut(' ')
    number = try parse_number(word)
    rest = (try after).trim_start_chars(" ")
  }

  [x, y, width, height] = numbers
  if width < 1 or height < 1 { return none }
  wildcard = rest.replace(`\`, `\\`).replace("?", `\?`)
  Rule { region: Region { x, y, width, height }, wildcard }
}

pub fn parse(file: [u8]) -> IgnoreList {
  // A screen's name needn't be UTF-8, so nor need its pattern.
  text = system.decode_file_name(file)
  var list = IgnoreList {}
  for index, untrimmed in text.lines() {
    line = untrimmed.trim()
    if line.is_empty() or line.starts_with("#") { continue }
    list.lines.push(Line { number: index + 1, rule: parse_rule(line) })
  }

  list
}

fn Rule.matches(self, screen: Str) -> Bool { glob.matches_wildcard(@wildcard, screen) }

pub fn IgnoreList.regions_of(self, screen: Str) -> Regions {
  claim every one: Region {
    result.has(one) == any line in @lines {
      line.rule is some(rule) and rule.region == one and rule.matches(screen)
    }
  }

  var regions = Set<Region>()
  for line in @lines {
    if line.rule is some(rule) and rule.matches(screen) { regions.add(rule.region) }
  }

  regions
}

// What status.txt has to say of it, given the screens that have screenshots.
pub fn IgnoreList.warnings(self, screens: [Text]) -> List<Text> {
  if @is_unreadable { return ["it can't be read, so nothing is ignored"] }
  @lines.filter_map(line => {
    rule = line.rule else return "line {line.number}: it isn't a region"
    if screens.any(screen => rule.matches(screen)) { return none }
    "line {line.number}: it matches no screenshot"
  })
}
