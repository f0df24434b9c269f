// Gathers each kind of name from the papers, with the place where each is written.
import ./paperwork { Papers }
import ./values { Name }

// Where a name is written in the papers. Positions count from 0.
pub type Place =
  | lot_garden(lot: Size)
  | lot_grade(lot: Size)
  | buyer_name(buyer: Size)
  | instruction_id(instruction: Size)
  | instruction_grade(instruction: Size)
  | wanted_garden(instruction: Size, entry: Size)
  | limited_garden(instruction: Size, entry: Size)

// A place is shown as its path in the JSON, as that of a bad value is.
pub Place is Shown {
  fn text(self) -> Text {
    match self {
      :lot_garden(at) => "lots[{at}].garden"
      :lot_grade(at) => "lots[{at}].grade"
      :buyer_name(at) => "buyers[{at}].name"
      :instruction_id(at) => "instructions[{at}].id"
      :instruction_grade(at) => "instructions[{at}].grade"
      :wanted_garden(at, entry) => "instructions[{at}].gardens[{entry}]"
      :limited_garden(at, entry) => "instructions[{at}].garden_limits[{entry}].garden"
    }
  }
}

// A name, and one place where it's written.
pub data Mention { name: Name, place: Place }

fn mentions_of(names: [Name], place_of: pure fn(Size) -> Place) -> List<Mention> {
  List.filled_by(names.size, at => Mention { name: names[at], place: place_of(at) })
}

pub fn buyer_mentions(papers: Papers) -> List<Mention> {
  claim names_in(result) == papers.buyers.map(buyer => buyer.name) and has_all(papers, result)

  mentions_of(papers.buyers.map(buyer => buyer.name), at => :buyer_name(at))
}

pub fn id_mentions(papers: Papers) -> List<Mention> {
  claim names_in(result) == papers.instructions.map(each => each.id) and has_all(papers, result)

  mentions_of(papers.instructions.map(each => each.id), at => :instruction_id(at))
}

pub fn grade_mentions(papers: Papers) -> List<Mention> {
  claim names_in(result) == grades_in(papers) and has_all(papers, result)

  mentions_of(papers.lots.map(lot => lot.grade), at => :lot_grade(at))
    + mentions_of(papers.instructions.map(each => each.grade), at => :instruction_grade(at))
}

// This order decides which of two spellings a refusal calls the first.
pub fn garden_mentions(papers: Papers) -> List<Mention> {
  claim names_in(result) == gardens_in(papers) and has_all(papers, result)

  mentions_of(papers.lots.map(lot => lot.garden), at => :lot_garden(at))
    + wanted_garden_mentions(papers)
    + limited_garden_mentions(papers)
}

fn wanted_garden_mentions(papers: Papers) -> List<Mention> {
  claim names_in(result) == papers.instructions.flat_map(each => each.wanted_gardens())
  claim has_all(papers, result)

  var mentions = List<Mention>()
  for at, instruction in papers.instructions {
    gardens = instruction.gardens else continue
    mentions += mentions_of(gardens, entry => :wanted_garden(at, entry))
  }

  mentions
}

fn limited_garden_mentions(papers: Papers) -> List<Mention> {
  claim names_in(result) == papers.instructions.flat_map(each => each.limited_gardens())
  claim has_all(papers, result)

  var mentions = List<Mention>()
  for at, instruction in papers.instructions {
    gardens = instruction.garden_limits.map(limit => limit.garden)
    mentions += mentions_of(gardens, entry => :limited_garden(at, entry))
  }

  mentions
}

pub spec fn grades_in(papers: Papers) -> [Name] {
  papers.lots.map(lot => lot.grade) + papers.instructions.map(each => each.grade)
}

pub spec fn gardens_in(papers: Papers) -> [Name] {
  papers.lots.map(lot => lot.garden)
    + papers.instructions.flat_map(each => each.wanted_gardens())
    + papers.instructions.flat_map(each => each.limited_gardens())
}

// What a clerk would find at this place, or none if the papers have no such place.
pub spec fn name_at(papers: Papers, place: Place) -> Name? {
  match place {
    :lot_garden(at) => papers.lots.get(at)?.garden
    :lot_grade(at) => papers.lots.get(at)?.grade
    :buyer_name(at) => papers.buyers.get(at)?.name
    :instruction_id(at) => papers.instructions.get(at)?.id
    :instruction_grade(at) => papers.instructions.get(at)?.grade
    :wanted_garden(at, entry) => (try papers.instructions.get(at)).wanted_gardens().get(entry)
    :limited_garden(at, entry) => (try papers.instructions.get(at)).garden_limits.get(entry)?.garden
  }
}

pub spec fn has_all(papers: Papers, mentions: [Mention]) -> Bool {
  every mention in mentions { name_at(papers, mention.place) == mention.name }
}

pub spec fn names_in(mentions: [Mention]) -> [Name] { mentions.map(mention => mention.name) }
