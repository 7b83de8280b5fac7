// Everyone and everything that the narrator can cast. Props count as actors, since the narrator
// can't afford to tell them apart.
import ./map { Place }
import ./page

pub type Kind = creature | prop

// How much of your arms it takes to carry someone. One can be lifted in a hand.
pub type Bulk = Int where 1 <= it <= 4

pub table Actor | kind: Kind | home: Place | bulk: Bulk {
  ostrich       | :creature  | :racecourse | 3
  squire        | :creature  | :racecourse | 2
  goat          | :creature  | :market     | 2
  wizard        | :creature  | :wood       | 2
  hedgehog      | :creature  | :wood       | 1
  naiad         | :creature  | :pond       | 2
  goose         | :creature  | :pond       | 1
  cook          | :creature  | :inn        | 2
  troll         | :creature  | :bridge     | 4
  dragon        | :creature  | :cave       | 4
  prince        | :creature  | :castle     | 2
  owl           | :creature  | :tower      | 1
  sword         | :prop      | :pond       | 1
  crown         | :prop      | :castle     | 1
  baguette      | :prop      | :inn        | 1
  bucket        | :prop      | :bridge     | 1
  turnip        | :prop      | :market     | 1
  mop           | :prop      | :tower      | 1
  wheelbarrow   | :prop      | :market     | 2
  scarecrow     | :prop      | :cave       | 2
}

// Whoever plays a part.
pub type Performer = you | actor(Actor)

pub fn Actor.title(self) -> Text { "the {@name}" }

// Returns the title as it begins a sentence.
pub fn Actor.capitalized_title(self) -> Text { page.capitalize(@title()) }

pub fn Performer.title(self) -> Text {
  match self {
    :you => "you"
    :actor(actor) => actor.title()
  }
}

// Names the actors as in "the goat, the goose and the mop".
pub fn titles(actors: [Actor]) -> Text { page.listing(actors.map(actor => actor.title())) }

pub fn everyone() -> List<Performer> {
  [Performer.you] + Actor.all.map(actor => Performer.actor(actor))
}
