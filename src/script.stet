// The words of each scene, with gaps for whoever plays it. They're in the past tense, where "you"
// and "the goat" take the same verbs.
import ./callsheet { Role }
import ./page { capitalize }
import ./plot { Part, Scene }
import ./troupe { Actor, Performer }

fn performer_of(roles: [Role], part: Part) -> Performer {
  role = roles.first_where(role => role.part == part) else panic("the scene has this part")
  role.performer
}

pub fn name(roles: [Role], part: Part) -> Text { performer_of(roles, part).title() }

pub fn subject(roles: [Role], part: Part) -> Text { capitalize(name(roles, part)) }

// Returns the words for the Hero and one other.
fn couple(roles: [Role]) -> Str {
  if performer_of(roles, :hero) is :you { "the two of you" } else { "the two of them" }
}

fn speech(roles: [Role], part: Part) -> Text {
  :actor(actor) = performer_of(roles, part) else return "said \"Forsooth\""
  delivery(actor)
}

// Whatever the script asks for, this is what it gets.
table delivery(actor: Actor) -> Str {
  :ostrich     => "said \"Wark\""
  :squire      => "said \"Sorry, is it me?\" in ringing tones"
  :goat        => "said \"Meh\""
  :wizard      => "said \"Beware\", and would not be more specific"
  :hedgehog    => "snuffled"
  :naiad       => "gurgled"
  :goose       => "said \"HONK\""
  :cook        => "said \"The soup's off\""
  :troll       => "said \"What has four legs in the... no, hang on\""
  :dragon      => "roared, from the diaphragm"
  :prince      => "said \"I say\""
  :owl         => "asked \"Who?\" with great penetration"
  :wheelbarrow => "squeaked"
  :scarecrow   => "stared"
  else         => "let the silence do the work"
}

pub fn story(scene: Scene, roles: [Role]) -> Text {
  lines = match scene {
    :race => """
      {subject(roles, :hero)} mounted {name(roles, :steed)} and thundered round the course,
      finishing first in a field of one.
      """
    :prophecy => """
      Deep in the wood, {name(roles, :hero)} begged {name(roles, :mentor)} to reveal the future.
      {subject(roles, :mentor)} {speech(roles, :mentor)}. This was taken to mean that a great evil
      was coming.
      """
    :gift => """
      The waters parted, and {name(roles, :lady)} rose from the pond, holding aloft
      {name(roles, :blade)}. {subject(roles, :hero)} knelt in the duckweed and swore to wield it
      only for good.
      """
    :abduction => """
      Meanwhile, {name(roles, :beast)} fell upon the castle and seized {name(roles, :captive)}, who
      was wearing {name(roles, :diadem)} at the time. {subject(roles, :captive)}
      {speech(roles, :captive)}, but no help came.
      """
    :riddle => """
      {subject(roles, :hero)} rode up on {name(roles, :steed)} and found the way barred by
      {name(roles, :keeper)}, who {speech(roles, :keeper)}. After much thought,
      {name(roles, :hero)} {speech(roles, :hero)}. The narrator ruled that this was the answer.
      """
    :despair => """
      All seemed lost. {subject(roles, :hero)} slumped among the lunch things and resolved to give
      up the quest, until {name(roles, :mentor)} drew near and {speech(roles, :mentor)}. It was just
      what needed saying.
      """
    :battle => """
      In the dark lay {name(roles, :beast)}, coiled about {name(roles, :diadem)}.
      {subject(roles, :beast)} {speech(roles, :beast)}. Then {name(roles, :hero)} raised
      {name(roles, :blade)} and smote, and evil lay down carefully and was slain.
      """
    :rescue => """
      {subject(roles, :hero)} scaled the tower where {name(roles, :captive)} was languishing, and
      {couple(roles)} rode into the sunset on {name(roles, :steed)}, as far as the backcloth.
      """
    :coronation => """
      Before the whole kingdom, {name(roles, :mentor)} joined {name(roles, :hero)} and
      {name(roles, :captive)} in marriage, and set {name(roles, :diadem)} upon the Hero's head.
      Called on for a speech, {name(roles, :hero)} {speech(roles, :hero)}. There was not a dry eye.
      """
  }

  lines.replace("\n", " ")
}

// What the epic has to do without, when a scene is dropped.
pub table loss(scene: Scene) -> Str {
  :race       => "All bets are refunded."
  :prophecy   => "The future will have to come as a surprise."
  :gift       => "The waters stay shut."
  :abduction  => "The castle has a quiet afternoon."
  :riddle     => "The answer was \"a sieve\", if anyone wants it."
  :despair    => "Morale stays fair to middling throughout."
  :battle     => "Evil is let off with a warning."
  :rescue     => "The tower is advertised to let."
  :coronation => "The kingdom becomes a republic, by default."
}
