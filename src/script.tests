import ./callsheet { Casting }
import ./wording

// Who does what in each scene. This is written by hand from the plot, and not taken from the
// script.
table deeds_told(scene: Scene) -> [Str] {
  :race       => ["<hero> mounted <steed>"]
  :prophecy   => ["<hero> begged <mentor> to reveal", "the future. <mentor> <mentor speaks>"]
  :gift       => ["<lady> rose from the pond, holding aloft <blade>", "<hero> knelt"]
  :abduction  => [
    "<beast> fell upon the castle and seized <captive>, who was wearing <diadem>",
    "<captive> <captive speaks>, but no help came",
  ]
  :riddle     => [
    "<hero> rode up on <steed>",
    "barred by <keeper>, who <keeper speaks>",
    "after much thought, <hero> <hero speaks>",
  ]
  :despair    => ["<hero> slumped", "<mentor> drew near and <mentor speaks>"]
  :battle     => [
    "in the dark lay <beast>, coiled about <diadem>. <beast> <beast speaks>",
    "<hero> raised <blade> and smote",
  ]
  :rescue     => ["<hero> scaled the tower where <captive> was languishing", "the two of <you or them> rode into the sunset on <steed>"]
  :coronation => [
    "<mentor> joined <hero> and <captive> in marriage, and set <diadem> upon",
    "for a speech, <hero> <hero speaks>",
  ]
}

fn voice(performer: Performer) -> Str {
  if performer is :actor(actor) { delivery(actor) } else { "said \"Forsooth\"" }
}

test "each scene gives each deed and speech to whoever made it, however it was cast" {
  scene = each(Scene.all)
  for cast in wording.all_casts(scene) {
    var deeds: List<Text> = deeds_told(scene).map(deed => "{deed}")
    for edit deed in deeds {
      deed = deed.replace("<you or them>", if cast.has(:you) { "you" } else { "them" })
      for role, part in scene.parts {
        deed = deed.replace("<{part.name} speaks>", voice(cast[role]))
      }
    }

    told = story(scene, Casting.cast(cast).roles(scene))
    wording.expect_deeds(told, scene, cast, deeds.map(deed => deed[..]))
  }
}
