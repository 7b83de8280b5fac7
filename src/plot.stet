// The epic as it was written: its scenes, their parts, and who is able to play each.
import ./map { Place }
import ./troupe { Actor, Performer }

pub table Part | title: Str                 | demand: Str {
  hero         | "the Hero"                 | "stride about"
  steed        | "the Noble Steed"          | "bear a rider"
  mentor       | "the Wise Mentor"          | "look as if they know something"
  lady         | "the Lady of the Lake"     | "stand getting wet"
  blade        | "the Blade of Destiny"     | "be brandished"
  beast        | "the Dread Beast"          | "menace"
  captive      | "the Fair Captive"         | "wait to be rescued"
  keeper       | "the Keeper of the Bridge" | "get in the way"
  diadem       | "the Diadem of Ages"       | "stay on a head"
}

// Each scene's parts are in order of billing.
pub table Scene | numeral: Str | title: Str         | stage: Place | parts: [Part] {
  race          | "I"          | "The Great Race"   | :racecourse  | [:hero, :steed]
  prophecy      | "II"         | "The Prophecy"     | :wood        | [:hero, :mentor]
  gift          | "III"        | "The Gift"         | :pond        | [:hero, :lady, :blade]
  abduction     | "IV"         | "The Abduction"    | :castle      | [:beast, :captive, :diadem]
  riddle        | "V"          | "The Riddle"       | :bridge      | [:hero, :keeper, :steed]
  despair       | "VI"         | "The Darkest Hour" | :inn         | [:hero, :mentor]
  battle        | "VII"        | "The Battle"       | :cave        | [:hero, :beast, :blade, :diadem]
  rescue        | "VIII"       | "The Rescue"       | :tower       | [:hero, :captive, :steed]
  coronation    | "IX"         | "The Coronation"   | :castle      | [:hero, :captive, :mentor, :diadem]
}

pub fn Scene.heading(self) -> Text { "Scene {@numeral}, {@title}" }

// The actors who are able to play a part, best first. Nobody else can play it, except that you can
// play the Hero.
pub table talent_for(part: Part) -> [Actor] {
  :hero    => [:ostrich, :squire, :goose, :cook, :goat, :hedgehog]
  :steed   => [:ostrich, :goat, :wheelbarrow, :squire, :troll, :mop]
  :mentor  => [:wizard, :ostrich, :owl, :goat, :cook, :turnip]
  :lady    => [:naiad, :ostrich, :goose, :mop, :squire, :bucket]
  :blade   => [:sword, :baguette, :mop, :goose, :hedgehog]
  :beast   => [:dragon, :ostrich, :goose, :cook, :scarecrow, :hedgehog]
  :captive => [:prince, :ostrich, :scarecrow, :troll, :turnip, :dragon]
  :keeper  => [:troll, :ostrich, :goose, :wheelbarrow, :owl, :scarecrow]
  :diadem  => [:crown, :bucket, :hedgehog, :owl, :turnip]
}

// Returns whom the part was written for. Anyone else who plays it is an understudy.
pub fn Part.original(self) -> Performer {
  if self is :hero { :you } else { :actor(talent_for(self)[0]) }
}

pub fn is_able(performer: Performer, part: Part) -> Bool {
  match performer {
    :you => part is :hero
    :actor(actor) => talent_for(part).has(actor)
  }
}

// Nobody is asked to do what their body can't.
claim every actor: Actor {
  if is_able(:actor(actor), :hero) { actor.kind is :creature }
}

claim every actor: Actor {
  if is_able(:actor(actor), :blade) or is_able(:actor(actor), :diadem) { actor.bulk == 1 }
}
