// How each understudy fares in each part. No notice is printed twice in a day, and any of them can
// follow any scene that has the part.
import ./callsheet { Casting, Role }
import ./credits
import ./plot { Part, Scene }
import ./troupe { Actor }

// Returns the notices for the understudies in a scene that has been played.
pub fn notices(record: [Casting], scene: Scene) -> List<Text> {
  var found = List<Text>()
  for role in record[Int(scene)].roles(scene) {
    :actor(actor) = role.performer else continue
    earlier = credits.earned(record[..Int(scene)], role.performer)
    runs = earlier.count(credit => credit.part == role.part)
    if cuttings(role.part, actor).get(runs) is some(notice) { found.push(notice) }
  }

  found
}

// One notice for each time that the actor plays the part, until the critics lose interest.
table cuttings(part: Part, actor: Actor) -> [Str] {
  :hero    | :ostrich     => [
    "The ostrich has never read the script, and it gives her a wonderful freshness.",
    "The ostrich has begun finding her light.",
    "The ostrich swallowed a small part of the set, in character.",
    "The ostrich now has an agent.",
    "The ostrich insisted on doing it her way, which was with her head in a sandbag.",
    "People are saying that the part was always meant for a bird.",
    "The ostrich no longer answers to \"the ostrich\".",
    "The ostrich took eleven curtain calls, and ate the bouquet.",
  ]
  :hero    | :squire      => [
    "The squire has waited years for this, and kept holding doors for the other characters.",
    "The squire only apologized twice.",
    "The squire has written home about it.",
    "The squire is wondering whether he ought to have a squire.",
  ]
  :hero    | :goose       => [
    "The goose brought to the Hero a cruelty that is not in the text.",
    "The goose also fought the front row.",
    "Nobody has dared give the goose a note.",
  ]
  :hero    | :cook        => [
    "The cook took it briskly, having left something on.",
    "The cook saw no reason to take off her apron.",
    "The cook says that it's no worse than Sundays.",
  ]
  :hero    | :goat        => [
    "The goat has eaten the Hero's lines, and so has them by heart, or near it.",
    "The goat played most of it from on top of something.",
    "The goat's stare is being called Chekhovian.",
  ]
  :hero    | :hedgehog    => [
    "The hedgehog was magnificent, according to those who could see him.",
    "The hedgehog rolled up at the climax, a bold choice.",
    "A small box has been found for the hedgehog to stand on.",
  ]
  :steed   | :goat        => ["The goat sagged in the middle, but so does the plot.", "The goat has eaten the reins."]
  :steed   | :wheelbarrow => ["The wheelbarrow is a fine mount, downhill.", "The wheelbarrow has been given a nosebag."]
  :steed   | :squire      => ["The squire did his own whinnying.", "The squire has accepted a sugar lump."]
  :steed   | :troll       => ["The troll went on all fours, and charged by the mile."]
  :steed   | :mop         => ["The mop has a lovely mane, though its rider has to supply the legs."]
  :mentor  | :ostrich     => ["The ostrich's eye is bigger than her brain, and it does look like wisdom."]
  :mentor  | :owl         => ["The owl knows nothing at all, but has been typecast for years.", "The owl was woken specially."]
  :mentor  | :goat        => ["The goat was hired for the beard.", "The goat has acquired disciples."]
  :mentor  | :cook        => ["The cook added that everyone would feel better for eating something."]
  :mentor  | :turnip      => ["The turnip has never been known to give bad advice.", "The turnip's sayings are being collected."]
  :lady    | :ostrich     => ["The ostrich stood on the bottom, and was dry from the knees up."]
  :lady    | :goose       => ["The goose would not let go for some time."]
  :lady    | :mop         => ["The mop was all long wet hair and mystery, and left the pond cleaner."]
  :lady    | :squire      => ["The squire wore white samite, and has caught a cold."]
  :lady    | :bucket      => ["The bucket brought a good deal of the lake with it."]
  :blade   | :baguette    => ["The baguette was forged that very morning.", "The baguette is stale by now, and really quite dangerous."]
  :blade   | :mop         => ["The mop has never tasted blood, though it has dealt with some."]
  :blade   | :goose       => ["The goose is the first weapon in the epic to frighten anybody."]
  :blade   | :hedgehog    => ["The hedgehog is all point and no handle."]
  :beast   | :ostrich     => ["The ostrich remembered that she is a dinosaur, and children were taken out."]
  :beast   | :goose       => ["The goose was not acting.", "The goose has asked to keep the part."]
  :beast   | :cook        => ["The cook simply imagined that someone had sent the soup back."]
  :beast   | :scarecrow   => ["The scarecrow terrified every crow in the audience."]
  :beast   | :hedgehog    => ["The hedgehog was placed very close to a candle, for the shadow."]
  :captive | :ostrich     => ["The ostrich swooned in stages, from the top."]
  :captive | :scarecrow   => ["The scarecrow has the cheekbones for it, and more stuffing than the prince."]
  :captive | :troll       => ["The troll has never been called fair before, and had to have a minute."]
  :captive | :turnip      => ["The turnip was pale, noble and slightly purple at one end."]
  :captive | :dragon      => ["The dragon wore a pointed hat, and was radiant."]
  :keeper  | :ostrich     => ["The ostrich blocked the way chiefly with neck."]
  :keeper  | :goose       => ["The goose has kept the bridge on since, unpaid."]
  :keeper  | :wheelbarrow => ["The wheelbarrow has been getting in the way all its life, and made it look easy."]
  :keeper  | :owl         => ["The owl only knows the one riddle."]
  :keeper  | :scarecrow   => ["The scarecrow's arms were already in the right position."]
  :diadem  | :bucket      => ["The bucket comes down to the shoulders, and lends the voice authority."]
  :diadem  | :hedgehog    => ["Uneasy lies the head that wears the hedgehog."]
  :diadem  | :owl         => ["The owl kept turning round to see who was underneath."]
  :diadem  | :turnip      => ["The turnip is said to be of eighteen carrots."]
  _        | _            => []
}
